// Gold on the Wind: sort gold from pyrite and dust by tossing gravel into a crosswind.
import ./game
import ./views/blankets { Cards, Ledger }
import ./views/certificate { Certificate }
import ./views/controls { Controls }
import ./views/stage { Stage }

view Page() {
  <main class="dark game">
    <h1>"Gold on the Wind"</h1>
    <Stage/>
    <Cards/>
    <Controls/>
    <footer><Ledger/></footer>
    if game.round.assay is some(report) { <Certificate report={report}/> }
  </main>
}
