// Steps and readings that the page's tests share.
import test_tabs { BrowserTab, css, open_tab, wait }
import ./picture/frame { Frame }
import ./rules/diggings { Digging }

pub fn open_game() -> BrowserTab {
  tab = open_tab("/")
  tab.set_frame_rate(4)
  tab
}

pub const unsaved_notice = "This game isn’t being saved."

pub fn dig_at(tab: BrowserTab, digging: Digging) {
  tab.click("Diggings")
  tab.click(css(".digging-{digging.name}"))
}

pub fn aim(tab: BrowserTab, stand: Int, height: Int) {
  tab.type("Where to stand", "{stand}")
  tab.type("How high", "{height}")
}

pub fn aim_of(tab: BrowserTab) -> Text { "{tab.value("Where to stand")}, {tab.value("How high")}" }

pub fn wait_for_the_landing(tab: BrowserTab) {
  while tab.is_visible("In the air…") { wait(500ms) }
}

// Tosses the chosen blanket, and waits for it to land.
pub fn toss(tab: BrowserTab) {
  tab.click(css(".go"))
  wait_for_the_landing(tab)
}

// The digits of each match, so that "$1,223 in gold" reads as 1223.
pub fn numbers(tab: BrowserTab, selector: Str) -> List<Int> {
  tab.texts(css(selector)).map(text => {
    text.bytes.filter(byte => byte.is_digit()).utf8_lossy().to_int() else panic("no number")
  })
}

// The game that's on screen. This leaves out the advice and which blankets are at risk, since those
// follow the wind, and each tab and each reload has its own.
pub fn game_of(tab: BrowserTab) -> List<Text> {
  figures = css("header dd, .count, .purity, .worth, .tosses, .controls button, .ledger, #board")
  aims = if tab.count(css(".controls")) == 0 { "" } else { aim_of(tab) }
  tab.texts(figures) + tab.texts(css(".passes .name, .used")) + [aims]
}

pub fn advice(tab: BrowserTab) -> Text { tab.texts(css(".coach"))[0] }

pub const action = css("#action")

// At this width, a pixel of the page is a centimeter of the camp.
pub fn open_stage() -> (BrowserTab, Frame) {
  tab = open_game()
  tab.resize(1200, 800)
  wait(500ms)
  size = tab.bounding_box(action)
  (tab, Frame.fitting(size.width, size.height))
}

fn look_in_the_list(tab: BrowserTab, selector: Str) -> List<Text> {
  tab.click("Diggings")
  shown = tab.texts(css(selector))
  tab.click("Stay here")
  shown
}

pub fn records(tab: BrowserTab) -> List<Text> { look_in_the_list(tab, ".record") }
pub fn best_season(tab: BrowserTab) -> List<Text> { look_in_the_list(tab, ".best-season") }

// The opening toss usually leaves blanket 1 pure enough, but one unlucky lump can spoil it. So this
// digs again until it does.
pub fn open_with_a_clean_toss(tab: BrowserTab, digging: Digging = Digging.flat) {
  for _ in 0..10 {
    dig_at(tab, digging)
    toss(tab)
    if tab.has_text(css(".blanket-1"), "Passes") { return }
  }

  panic("ten opening tosses all left blanket 1 too poor")
}

// One high toss leaves clean gold on blanket 1 and a mixture on 2. The rest only shift the waste.
pub fn play_eight_tosses(tab: BrowserTab, digging: Digging = Digging.flat) {
  open_with_a_clean_toss(tab, digging)
  aim(tab, 820, 50)
  for _ in 1..8 {
    tab.click(css(".blanket-5"))
    toss(tab)
  }
}

pub fn expect_a_fresh_load(tab: BrowserTab, title: Str, grains: Int) {
  expect tab.texts(css("header dd"))[0] == title and tab.is_visible("8 tosses left")
  expect numbers(tab, ".blanket .count") == [grains, 0, 0, 0, 0, 0]
  expect aim_of(tab) == "180, 380" and tab.is_visible("Toss blanket 1")
}

// Expects the ledger to add up and to agree with the cards, and returns how many are in the air.
pub fn check_the_counts(tab: BrowserTab, load: Int) -> Int {
  figures = tab.texts(css(".ledger"))[0].words().list().filter_map(word => word.to_int())
  expect figures.last() == load and figures.sum() == 2 * load
  expect numbers(tab, ".blanket .count").sum() == figures[0]
  expect numbers(tab, ".desert .count") == [figures[figures.size - 2]]
  if figures.size == 4 { figures[1] } else { 0 }
}

// What each card says of its blanket, as in "2 At risk".
pub fn marks(tab: BrowserTab) -> List<Text> {
  var found = List<Text>()
  for i, card in tab.texts(css(".blanket")) {
    for mark in ["Passes", "At risk"] {
      if card.contains(mark) { found.push("{i + 1} {mark}") }
    }
  }

  found
}
