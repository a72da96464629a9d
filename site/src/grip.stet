// Aiming by hand: hold the pointer in the sky, drag it, and let go to toss.
import ./fingers
import ./game
import ./picture/frame { Frame }
import ./rules/field
import ./rules/flight { Aim }

// A quicker tap only moves the aim, since tosses are too few to spend by accident.
const seconds_to_arm = 0.25

type Grip { pointer: Int, since: F64, aim_before: Aim, is_in_sky: Bool = true }

var grip: Grip? = none

// Whether letting go now would toss.
pub live is_armed =
  @grip is some(held) and held.is_in_sky and game.time - held.since > seconds_to_arm

pub fn press(event: PointerEvent) {
  if event.button != 0 or @grip is not none or fingers.is_pinching { return }
  if not is_in_sky(event) {
    if field.place_at(along_row(event)) is :blanket(blanket) { game.choose(blanket) }
  } else if game.phase == :aiming {
    @grip = Grip { pointer: event.id, since: game.time, aim_before: game.aim }
    drag(event)
  }
}

pub fn drag(event: PointerEvent) {
  held = @grip else return
  if held.pointer != event.id { return }
  @grip = Grip { ..held, is_in_sky: is_in_sky(event) }
  height = Frame.fitting(event.width, event.height).height_at(in_units(event, event.y))
  game.take_aim(along_row(event), height.round().to_int_clamped())
}

pub fn release(event: PointerEvent) {
  held = @grip else return
  if held.pointer != event.id { return }
  if not held.is_in_sky { return call_off() }
  if @is_armed { game.toss() }
  @grip = none
}

pub fn call_off() {
  held = @grip else return
  game.take_aim(held.aim_before.stand, held.aim_before.height)
  @grip = none
}

// A toss that's made by a key while the pointer is held keeps its aim, and mustn't be followed by a
// second one. A game that's taken up keeps its aim too.
task let_go_when_play_moves_on {
  restart on game.phase, game.games_taken_up

  @grip = none
}

task call_off_on_leaving {
  loop {
    await Window.wait_for(["blur"])
    call_off()
  }
}

fn in_units(event: PointerEvent, pixels: F64) -> F64 {
  pixels * frame.width / max(event.width, 1.0)
}

fn along_row(event: PointerEvent) -> Int { in_units(event, event.x).round().to_int_clamped() }

fn is_in_sky(event: PointerEvent) -> Bool {
  in_units(event, event.y) < Frame.fitting(event.width, event.height).row_top()
}
