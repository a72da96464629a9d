// The bar for aiming and tossing.
import ../game
import ../rules/flight
import ../rules/round { tosses_per_load }

pub view Controls() {
  <section class="controls" aria-label="The shovel">
    <TossesLeft/>
    <label>
      "Where to stand"
      <input
        type="range"
        min={flight.min_stand}
        max={flight.max_stand}
        step="5"
        disabled={game.phase != :aiming}
        value={Int(game.aim.stand)}
        on.keydown={keep_arrows(event)}
        on.input={game.take_aim(value, game.aim.height)}
      />
    </label>
    <label>
      "How high"
      <input
        type="range"
        min={flight.min_height}
        max={flight.max_height}
        step="5"
        disabled={game.phase != :aiming}
        value={Int(game.aim.height)}
        on.keydown={keep_arrows(event)}
        on.input={game.take_aim(game.aim.stand, value)}
      />
    </label>
    // This isn't disabled during a toss, since it would lose the keyboard's focus. Its job changes
    // with each press, so a double click counts as one.
    <button
      id="go"
      class="primary go"
      aria-disabled={game.phase == :flying}
      on.click={if event.click_count < 2 { game.proceed() }}
    >
      match game.phase {
        :aiming => "Toss blanket {game.chosen}"
        :flying => "In the air…"
        :choosing => "Assay blanket {game.chosen}"
        :assayed | :bust => "{way_on()}"
      }
    </button>
  </section>
}

// What follows a load that's over.
pub fn way_on() -> Text {
  season = game.season else return "Dig a new load"
  if season.is_over() { "See the account" } else { "On to day {season.day()}" }
}

// The page's own shortcuts would otherwise take the arrows from a slider.
fn keep_arrows(event: KeyEvent) {
  if event.key.starts_with("Arrow") { event.stop_propagation() }
}

view TossesLeft() {
  <div class="tosses">
    "{game.tosses_left.with_noun("toss", "tosses")} left"
    <span class="pips" aria-hidden="true">
      for i in 0..tosses_per_load {
        <span class="pip" class.spent={i >= game.tosses_left}></span>
      }
    </span>
  </div>
}
