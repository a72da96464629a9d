// A card under each blanket that tells what's on it, and one for the desert.
import ../game
import ../rules/assay
import ../rules/grains { Grain, Mineral, total_weight, weight_of }
import ../rules/tally as tallies { Tally }

pub view Cards() {
  <section class="cards" aria-label="The blankets">
    <div class="desert">
      <span class="name">"Lost to the desert"</span>
      <span class="count">{game.survey.lost.size.with_noun("grain", "grains")}</span>
      if not game.digging.is_dark() {
        <span class="worth">"${assay.worth(game.survey.lost).with_commas()} in gold"</span>
      }
    </div>
    for tally in game.survey.tallies { <Card tally={tally}/> }
  </section>
}

// Space chooses the card that has the focus, and tosses it once it's chosen.
view Card(tally: Tally) {
  live is_pure_enough = tally.would_pass and not game.digging.is_dark()

  <button
    class="plain blanket blanket-{tally.blanket}"
    class.passes={@is_pure_enough}
    aria-pressed={game.chosen == tally.blanket and game.phase is not :flying | :bust}
    disabled={tally.grains.is_empty() or not game.can_choose}
    on.click={game.choose(tally.blanket)}
    on.keydown.space={if game.chosen != tally.blanket { event.stop_propagation() }}
  >
    <span class="name">"Blanket {tally.blanket}"</span>
    <span class="count">{tally.grains.size.with_noun("grain", "grains")}</span>
    if not tally.grains.is_empty() {
      if game.digging.is_dark() {
        <ByMoonlight tally={tally}/>
      } else {
        <ByDaylight tally={tally}/>
      }
    }
  </button>
}

view ByDaylight(tally: Tally) {
  <strong class="purity">"{tally.purity}% " <small>"pure"</small></strong>
  <Makeup sample={tally.grains}/>
  <span class="worth">"${tally.worth.with_commas()} in gold"</span>
  if tally.would_pass { <span class="pass">"Passes"</span> }
}

view ByMoonlight(tally: Tally) {
  live percent = tally.glitter()?.percent else 0

  <strong class="purity">"{@percent}% " <small>"glitter"</small></strong>
  <span class="makeup share-dust" aria-hidden="true">
    <span class="share-gold" style.width="{@percent}%"></span>
  </span>
  if tally.glitter() is some(glitter) {
    <span class="worth">"Averages {glitter.millimeters.to_fixed(1)} mm"</span>
  }
}

// A bar of each mineral's share of the weight, with a mark that the gold has to reach.
pub view Makeup(sample: List<Grain>) {
  live total = F64(max(total_weight(sample), 1))

  <span class="makeup" aria-hidden="true">
    for mineral in Mineral.all {
      <span
        class="share-{mineral.name}"
        style.width="{100.0 * F64(weight_of(sample, mineral)) / @total}%"
      ></span>
    }
    <span class="mark" style.left="{game.round.posted}%"></span>
  </span>
}

// Each figure is counted by itself, so that the player can see that they add up.
pub view Ledger() {
  <p class="ledger">
    "{game.survey.on_blankets} on blankets + "
    if game.phase == :flying { "{game.survey.in_the_air} in the air + " }
    "{game.survey.lost.size} lost = {game.round.load.size} grains"
  </p>
}
