// Keeps a doubled Enter or Space on a dialog's button from reaching the game behind it.
import browser

// This lasts until the first new press after the pause, so a key that's still held stays harmless.
var is_holding_back = false

// The window hears a key before any control does, so none has to remember this.
task guard_the_game {
  // Every button in a dialog closes it, and a click that a key made has a count of 0.
  window.on_click(
    event => if event.detail == 0 and is_in(event, "dialog") { pause() },
    capture: true,
  )
  window.on_keydown(event => hold_back(event), capture: true)
}

action pause() {
  restart if running

  @is_holding_back = true
  await sleep(500ms)
}

fn hold_back(event: KeyboardEvent) {
  if event.key is not "Enter" | " " or is_in(event, "dialog, header") { return }
  if not pause.running and not event.repeat { @is_holding_back = false }
  if not @is_holding_back { return }
  event.prevent_default()
  event.stop_propagation()
}

fn is_in(event: Event, selector: Str) -> Bool {
  event.target?.as<Element>()?.closest(selector) is not none
}
