// The one saved load, with its season if it has one, which every tab and every visit shares.
import page

const load_key = "load"

// Each save leaves a new stamp. That tells of one which has the same text as the last, or which has
// been erased since.
const stamp_key = "load_stamp"

// What this page last read or wrote.
pub var text = Storage.get(:local, load_key)
var stamp = Storage.get(:local, stamp_key)

// Whether this page's last save failed, or has been erased.
pub var is_missing = false

// Nobody else has saved since this page last read or wrote. A check can't be kept for later, so
// each move that saves has to look again.
pub check UpToDate {}

pub fn look() -> UpToDate? {
  (text_now, stamp_now) = (Storage.get(:local, load_key), Storage.get(:local, stamp_key))
  if is_news(text_now, @text) or is_news(stamp_now, @stamp) { return none }
  if text_now is none { @is_missing = true }
  UpToDate {}
}

// Erasing isn't saving, so it takes no game from a page that still has it.
fn is_news(now: Text?, before: Text?) -> Bool { now is not none and now != before }

pub fn read_again() {
  @text = Storage.get(:local, load_key)
  @stamp = Storage.get(:local, stamp_key)
  @is_missing = false
}

pub fn write(bookmark: Str, _: UpToDate) {
  // This is no way to reach the fortune or the best season.
  claim before Storage.set(_, key, _) { key == "load" or key == "load_stamp" }

  is_saved = Storage.set(:local, load_key, bookmark)
  if is_saved {
    _ = Storage.set(:local, stamp_key, page.uuid())
  } else {
    // Resuming the save before this one would give back a toss, a payment or a blanket that's sold.
    _ = Storage.set(:local, load_key, none)
  }

  read_again()
  @is_missing = not is_saved
}
