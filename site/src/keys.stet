// Playing from the keyboard.
import widgets/shortcuts { Command }
import ./game
import ./rules/field { Blanket, blankets }
import ./rules/tools { Tool }

type Move = nudge(along: Int, up: Int) | choose(Blanket) | use_tool(Tool) | proceed | call_off

const commands: List<Command<Move>> = [
  Command { id: Move.nudge(-10, 0), label: "Step upwind", keys: "left" },
  Command { id: Move.nudge(10, 0), label: "Step downwind", keys: "right" },
  Command { id: Move.nudge(0, 10), label: "Toss higher", keys: "up" },
  Command { id: Move.nudge(0, -10), label: "Toss lower", keys: "down" },
  Command { id: Move.proceed, label: "Toss", keys: "space" },
  Command { id: Move.call_off, label: "Call off a toss", keys: "escape" },
  Command { id: Move.use_tool(:broom), label: "Use the broom", keys: "b" },
  Command { id: Move.use_tool(:screen), label: "Use the screen", keys: "s" },
]
  + blankets.map(blanket => Command {
    id: Move.choose(blanket),
    label: "Blanket {blanket}",
    keys: "{blanket}",
  })

var listener = shortcuts.Listener()

pub fn press(event: KeyEvent) {
  // Away from the camp, a key is left to whichever button has the focus.
  if game.scene != :camp { return }
  move = @listener.press(event, commands) else return
  match move {
    :nudge(along, up) => game.take_aim(game.aim.stand + along, game.aim.height + up)
    :choose(blanket) => {
      game.choose(blanket)

      // Another card may have the focus, and would take the next Space for itself.
      Window.focus("go")
    }
    :use_tool(tool) => if game.season is not none and not event.repeat {
      game.use_tool(tool)
      Window.focus("go")
    }
    :proceed => if not event.repeat { game.proceed() }
    :call_off => game.call_off_drag()
  }
}
