// A card under each blanket that tells what's on it, and one for the desert.
import ../game
import ../rules/grains { Grain, Mineral, total_weight, weight_of }
import ../rules/survey { Heap }
import ../rules/tally as tallies { Glitter, Tally }

pub view Cards() {
  <section class="cards" aria-label="The blankets">
    <div class="desert">
      <span class="name">"Lost to the desert"</span>
      <span class="count">{game.survey.lost.with_noun("grain", "grains")}</span>
      if game.survey.lost_worth is some(worth) {
        <span class="worth">"${worth.with_commas()} in gold"</span>
      }
    </div>
    for heap in game.survey.heaps { <Card heap={heap}/> }
  </section>
}

// Space chooses the card that has the focus, and tosses it once it's chosen.
view Card(heap: Heap) {
  live is_pure_enough = heap.reading is :by_daylight(tally) and tally.would_pass

  <button
    class="plain blanket blanket-{heap.blanket}"
    class.passes={@is_pure_enough}
    aria-pressed={game.chosen == heap.blanket and game.phase is not :flying | :bust}
    disabled={heap.count == 0 or not game.can_choose}
    on.click={game.choose(heap.blanket)}
    on.keydown.space={if game.chosen != heap.blanket { event.stop_propagation() }}
  >
    <span class="name">"Blanket {heap.blanket}"</span>
    <span class="count">{heap.count.with_noun("grain", "grains")}</span>
    match heap.reading {
      :empty => {}
      :by_daylight(tally) => <ByDaylight tally={tally}/>
      :by_moonlight(glitter) => <ByMoonlight glitter={glitter}/>
    }
  </button>
}

view ByDaylight(tally: Tally) {
  live is_at_risk = game.at_risk.any(it => it.blanket == tally.blanket)

  <strong class="purity">"{tally.purity}% " <small>"pure"</small></strong>
  <Makeup sample={tally.grains}/>
  <span class="worth">"${tally.worth.with_commas()} in gold"</span>
  if @is_at_risk {
    <span class="risk">"At risk"</span>
  } else if tally.would_pass {
    <span class="pass">"Passes"</span>
  }
}

view ByMoonlight(glitter: Glitter?) {
  live percent = glitter?.percent else 0

  <strong class="purity">"{@percent}% " <small>"glitter"</small></strong>
  <span class="makeup share-dust" aria-hidden="true">
    <span class="share-gold" style.width="{@percent}%"></span>
  </span>
  if glitter is some(shiny) {
    <span class="worth">"Averages {shiny.millimeters.to_fixed(1)} mm"</span>
  }
}

// A bar of each mineral's share of the weight, with a mark that the gold has to reach.
pub view Makeup(sample: List<Grain>) {
  live total = F64(max(total_weight(sample), 1))

  <span class="makeup" aria-hidden="true">
    for mineral in Mineral.all {
      <span
        class="share-{mineral.name}"
        style.width="{100.0 * F64(weight_of(sample, mineral)) / @total}%"
      ></span>
    }
    <span class="mark" style.left="{game.digging.posted}%"></span>
  </span>
}

// Each figure is counted by itself, so that the player can see that they add up.
pub view Ledger() {
  <p class="ledger">
    "{game.survey.on_blankets} on blankets + "
    if game.phase == :flying { "{game.survey.in_the_air} in the air + " }
    "{game.survey.lost} lost = {game.load_size} grains"
  </p>
}
