// Gold on the Wind: sort gold from pyrite and dust by tossing gravel into a crosswind.
import icons { Icon }
import router
import widgets/tooltips
import ./doubled_keys  // This starts its task.
import ./game
import ./keys
import ./saves
import ./sound
import ./views/account { Account }
import ./views/blankets { Cards, Ledger }
import ./views/certificate { Certificate }
import ./views/coach { Coach }
import ./views/controls { Controls }
import ./views/help { Help }
import ./views/legend { Legend }
import ./views/masthead { Masthead }
import ./views/stage { Board, Stage }
import ./views/store { Store }
import ./views/territory { Territory }

// Only these moves and the sound's switch save anything. Opening the page doesn't, and nor does
// taking up another page's game.
claim never uses Storage.set except [
  game.start,
  game.buy,
  game.pay_fee,
  game.toss,
  game.use_tool,
  game.sell,
  sound.toggle,
]

// Only an assay, a season's end and the sound's switch can save more than the load and its season.
claim never uses Storage.set except [saves.write, game.sell, game.record_best_season, sound.toggle]

var shows_territory = false
var shows_help = false

live sound_label = if sound.is_on { "Turn sound off" } else { "Turn sound on" }

// The list's warning has to be about the newest game.
fn open_territory() {
  game.catch_up()
  @shows_territory = true
}

// The focus goes back to the game, so that Space tosses and doesn't open the dialog again.
action close_dialogs() {
  restart if running

  (@shows_territory, @shows_help) = (false, false)
  await next_draw()
  if game.scene == :camp { Window.focus("go") } else { Window.focus("board") }
}

task warn_before_leaving {
  run while game.has_unsaved_game

  await router.ask_before_leaving("Give up the work that couldn’t be saved?")
}

view Page() {
  <main class="dark game" on.keydown={keys.press(event)}>
    <Masthead>
      <button class="ghost" aria-label="Diggings" on.click={open_territory()}>
        <Icon name={icons.map}/>
        <span class="wide-only">"Diggings"</span>
      </button>
      <button class="ghost" aria-label="How to play" on.click={@shows_help = true}>
        <Icon name={icons.book_open}/>
        <span class="wide-only">"How to play"</span>
      </button>
      <button
        class="ghost icon"
        aria-label={@sound_label}
        data-tip={@sound_label}
        on.click={sound.toggle()}
      >
        <Icon name={if sound.is_on { icons.volume_2 } else { icons.volume_x }}/>
      </button>
    </Masthead>
    <Coach/>
    match game.scene {
      :camp => {
        <Stage/>
        <Cards/>
        <Controls/>
        <footer><Ledger/><Legend/></footer>
      }
      :store => <Board label="The morning"><Store/></Board>
      :account => if game.season is some(season) {
        <Board label="The season’s account"><Account season={season}/></Board>
      }
    }
    if game.report is some(report) {
      <Certificate report={report.assay} sample={report.sample}/>
    }
    if @shows_territory { <Territory on.close={close_dialogs()}/> }
    if @shows_help { <Help on.close={close_dialogs()}/> }
    <tooltips.Tooltips/>
  </main>
}
