// A button that buys, spends or starts something is a MoveButton. In a dialog, a plain one will do,
// since its first click closes the dialog.
//
// No other slip needs anything of a button. game.stet ends any drag that a move would upset,
// fingers.stet stops a pinch, and doubled_keys.stet holds back a key that has just closed a dialog.

pub type Press = by_pointer | by_key

// A move changes what its button does, or puts another in its place, so a double click counts as
// one.
pub view MoveButton(children: view(), on.press: Press, ...button) {
  <button
    ...
    on.click={match event.click_count {
      0 => on.press(:by_key)
      1 => on.press(:by_pointer)
      else => return
    }}
  >
    children()
  </button>
}
