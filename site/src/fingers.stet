// Tells a pinch from a drag.
import browser
import ./game

// The fingers that are on the picture. Half of a pinch may miss it, so any other counts once it
// moves.
var fingers = Set<Int>()

// This lasts from the second finger until the last one lifts.
pub var is_pinching = false

// The window hears of each finger before the picture does, and even once the picture has gone.
task follow_fingers {
  window.on_pointerdown(event => press(event), capture: true)
  window.on_pointermove(event => count(event), capture: true)
  window.on_pointerup(event => lift(event), capture: true)
  window.on_pointercancel(event => lift(event), capture: true)
}

fn press(event: browser.PointerEvent) {
  // The browser says that no other is down, so one whose lifting went unheard can't block play.
  if event.pointer_type == "touch" and event.is_primary {
    @fingers = Set()
    @is_pinching = false
  }

  if event.target?.as<HTMLCanvasElement>() is not none { count(event) }
}

fn count(event: browser.PointerEvent) {
  if event.pointer_type != "touch" { return }
  @fingers.add(event.pointer_id)
  if @fingers.size < 2 { return }
  @is_pinching = true
  game.call_off_drag()
}

fn lift(event: browser.PointerEvent) {
  _ = @fingers.swap_remove(event.pointer_id)
  if @fingers.is_empty() { @is_pinching = false }
}
