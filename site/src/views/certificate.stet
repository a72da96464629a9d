// The assayer's report on the blanket that was sent, by what its grains really are.
import fields
import extra/data_table
import widgets/dialog
import ../game
import ../rules/assay
import ../rules/grains { Grain, Mineral, count_of, weight_of }
import ../rules/round { Assay }
import ../rules/stars
import ./blankets { Makeup }
import ./rating { Stars }
import ./unsaved { UnsavedNotice }
import ./way_on { way_on }

pub data Finding { mineral: Text, grains: Int, weight: Text }
pub Finding is fields.Fields

pub view Certificate(report: Assay, sample: List<Grain>) {
  var is_open = true

  if not @is_open { return }
  <dialog.Dialog
    class="light certificate"
    aria-label="Certificate of assay"
    on.close={@is_open = false}
  >
    <div>
      <UnsavedNotice/>
      // The focus starts here, so that a key which is still held doesn't press a button.
      <h2 tabindex="-1" autofocus>"Certificate of Assay"</h2>
      <p class="origin">"Blanket {report.blanket}, from {game.digging.title}"</p>
      <Findings sample={sample}/>
      <Makeup sample={sample}/>
      <p class="fineness">
        <strong>"{assay.purity(sample)}% gold"</strong>
        " by weight, against a posted {game.digging.posted}%"
      </p>
    </div>
    <div>
      match report.verdict {
        :paid(dollars) => <Payment dollars={dollars}/>
        :rejected => {
          <p class="stamp rejected">"Rejected"</p>
          <p class="remark">"“I buy gold, friend, not gravel.”"</p>
        }
      }
      if game.season is some(season) {
        <p class="takings">
          "Day {game.day} ends with ${season.purse.with_commas()} in your purse."
        </p>
        <footer><button class="onward" on.click={game.proceed()}>{way_on()}</button></footer>
      } else {
        <footer>
          <button on.click={game.start_load(game.digging)}>"Dig here again"</button>
          if report.verdict != :rejected and game.digging.next() is some(next) {
            <button class="onward" on.click={game.start_load(next)}>"On to {next.title}"</button>
          }
        </footer>
      }
    </div>
  </dialog.Dialog>
}

// A weight is rounded down, as the pay is, so that the two agree.
fn finding_of(sample: [Grain], mineral: Mineral) -> Finding {
  milligrams = weight_of(sample, mineral) / 1000
  Finding {
    mineral: mineral.label,
    grains: count_of(sample, mineral),
    weight: "{milligrams / 1000}.{(milligrams % 1000).zero_pad(3)} g",
  }
}

view Findings(sample: List<Grain>) {
  live findings = Mineral.all.map(mineral => finding_of(sample, mineral))
  live columns = [
    data_table.column("mineral", "Mineral", sortable: false),
    data_table.column("grains", "Grains", sortable: false, numeric: true),
    data_table.column("weight", "Weight", sortable: false, numeric: true),
  ]
  live table = data_table.table(@findings, finding => finding.mineral, @columns)

  <data_table.Table table={@table} label="What the blanket held" cards={false}/>
}

view Payment(dollars: Int) {
  live riches = game.digging.riches()

  <p class="stamp">"Paid ${dollars.with_commas()}"</p>
  <p class="rating"><Stars count={stars.earned(dollars, @riches)}/></p>
  <p class="remark">
    "That’s {dollars * 100 / @riches}% of the gold that you dug."
    if stars.next_goal(dollars, @riches) is some(goal) {
      " The next star takes ${goal.with_commas()}."
    }
  </p>
}
