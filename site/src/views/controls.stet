// The bar for aiming and tossing.
import ../game
import ../rules/flight
import ../rules/round { tosses_per_load }
import ../rules/tools { Tool }
import ./move_button { MoveButton }
import ./way_on { way_on }

pub view Controls() {
  <section
    class="controls"
    class.equipped={not game.owned_tools.is_empty()}
    aria-label="The shovel"
  >
    <TossesLeft/>
    <label>
      "Where to stand"
      <input
        type="range"
        min={flight.min_stand}
        max={flight.max_stand}
        step="5"
        disabled={game.phase != :aiming}
        value={Int(game.aim.stand)}
        on.keydown={keep_arrows(event)}
        on.input={game.take_aim(value, game.aim.height)}
      />
    </label>
    <label>
      "How high"
      <input
        type="range"
        min={flight.min_height}
        max={flight.max_height}
        step="5"
        disabled={game.phase != :aiming}
        value={Int(game.aim.height)}
        on.keydown={keep_arrows(event)}
        on.input={game.take_aim(game.aim.stand, value)}
      />
    </label>
    if not game.owned_tools.is_empty() {
      <div class="tools">
        for tool in game.owned_tools { <ToolButton tool={tool}/> }
      </div>
    }
    // This isn't disabled during a toss, since it would lose the keyboard's focus.
    <MoveButton
      id="go"
      class="primary big gold-button go"
      aria-disabled={game.phase == :flying}
      on.press={game.proceed()}
    >
      match game.phase {
        :aiming => "Toss blanket {game.chosen}"
        :flying => "In the air…"
        :choosing => "Assay blanket {game.chosen}"
        :assayed | :bust => "{way_on()}"
      }
    </MoveButton>
  </section>
}

table tip_for(tool: Tool) -> Str {
  :broom  => "Sweep the chosen blanket to the left (B)"
  :screen => "Throw out the chosen blanket’s lumps (S)"
}

// This is never disabled, so that the advice can say why a use is refused.
view ToolButton(tool: Tool) {
  live is_spent = game.spent_tools.has(tool)

  <MoveButton
    class="tool-button"
    class.used={@is_spent}
    data-tip={if @is_spent { "Used today" } else { tip_for(tool) }}
    on.keydown.space={event.stop_propagation()}
    on.press={
      game.use_tool(tool)

      // Space goes on tossing after a click. A key leaves the focus here, in case it's still held.
      if value == :by_pointer { Window.focus("go") }
    }
  >
    {tool.label}
  </MoveButton>
}

// The page's own shortcuts would otherwise take the arrows from a slider.
fn keep_arrows(event: KeyEvent) {
  if event.key.starts_with("Arrow") { event.stop_propagation() }
}

view TossesLeft() {
  <div class="tosses">
    "{game.tosses_left.with_noun("toss", "tosses")} left"
    <span class="pips" aria-hidden="true">
      for i in 0..tosses_per_load {
        <span class="pip" class.spent={i >= game.tosses_left}></span>
      }
    </span>
  </div>
}
