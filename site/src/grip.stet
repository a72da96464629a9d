// Aiming by hand: hold the pointer in the sky, drag it, and let go to toss.
import ./fingers
import ./game
import ./picture/frame { Frame }
import ./rules/field

// A quicker tap only moves the aim, since tosses are too few to spend by accident.
const seconds_to_arm = 0.25

type Grip { pointer: Int, since: F64, is_in_sky: Bool = true }

var last_grip: Grip? = none

// The game may end a drag while the pointer is still down, and letting go then does nothing.
live grip = if game.is_dragging { @last_grip } else { none }

// Whether letting go now would toss.
pub live is_armed =
  @grip is some(held) and held.is_in_sky and game.time - held.since > seconds_to_arm

pub fn press(event: PointerEvent) {
  if event.button != 0 or game.is_dragging or fingers.is_pinching { return }
  if is_in_sky(event) {
    game.begin_drag()
    @last_grip = Grip { pointer: event.id, since: game.time }
    drag(event)
  } else if field.place_at(along_row(event)) is :blanket(blanket) {
    game.choose(blanket)
  }
}

pub fn drag(event: PointerEvent) {
  held = @grip else return
  if held.pointer != event.id { return }
  @last_grip = Grip { ..held, is_in_sky: is_in_sky(event) }
  height = Frame.fitting(event.width, event.height).height_at(in_units(event, event.y))
  game.take_aim(along_row(event), height.round().to_int_clamped())
}

pub fn release(event: PointerEvent) {
  held = @grip else return
  if held.pointer != event.id { return }
  if not held.is_in_sky { return game.call_off_drag() }
  if @is_armed { game.toss() }
  game.end_drag()
}

task call_off_on_leaving {
  loop {
    await Window.wait_for(["blur"])
    game.call_off_drag()
  }
}

fn in_units(event: PointerEvent, pixels: F64) -> F64 {
  pixels * frame.width / max(event.width, 1.0)
}

fn along_row(event: PointerEvent) -> Int { in_units(event, event.x).round().to_int_clamped() }

fn is_in_sky(event: PointerEvent) -> Bool {
  in_units(event, event.y) < Frame.fitting(event.width, event.height).row_top()
}
