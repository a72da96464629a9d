// Steps and readings that the page's tests of a season share.
import json
import test_tabs { BrowserTab, css }
import ./helpers { aim, numbers, open_game }
import ./rules/grains { Grain }
import ./rules/layouts { gold_worth, lay_out, several }
import ./rules/season { digging_on }

pub fn start_season(tab: BrowserTab) {
  tab.click("Diggings")
  tab.click("Start a season")
}

pub fn open_season() -> BrowserTab {
  tab = open_game()
  start_season(tab)
  tab
}

// The player has both tools, and $750 more than day 4 paid.
pub fn open_on_day_five(fourth_pay: Int = 2400) -> BrowserTab {
  tab = open_game()
  saved = `{"season":[{"day":1,"deal":"fee"},{"day":1,"deal":{"pay":900}},`
    + `{"day":2,"deal":{"tool":"screen"}},{"day":2,"deal":"fee"},{"day":2,"deal":{"pay":1200}},`
    + `{"day":3,"deal":{"tool":"broom"}},{"day":3,"deal":"fee"},{"day":3,"deal":{"pay":1900}},`
    + `{"day":4,"deal":"fee"},{"day":4,"deal":{"pay":2400}}]}`
  tab.store(:local, "load", saved.replace("2400", "{fourth_pay}"))
  tab.reload()
  tab
}

pub fn best_season(tab: BrowserTab) -> List<Text> {
  tab.click("Diggings")
  shown = tab.texts(css(".best-season"))
  tab.click("Stay here")
  shown
}

// The digging, its posted purity, and then either the fortune or the day and the purse.
pub fn masthead(tab: BrowserTab) -> Text { tab.texts(css("header dd")).join(" | ") }

pub fn purse(tab: BrowserTab) -> Int { numbers(tab, ".purse")[0] }
pub fn advice(tab: BrowserTab) -> Text { tab.texts(css(".coach"))[0] }

pub fn throw_it_all_away(tab: BrowserTab) {
  aim(tab, 1040, 500)
  tab.click("Toss blanket 1")
}

// Pays the fee, and has the day's tosses leave these piles on the blankets, by editing the save.
pub fn dig_up(tab: BrowserTab, piles: [List<Grain>], tosses: Int = 8) {
  positions = lay_out(digging_on(day_of(tab)), piles)
  tab.click(css(".pay"))
  tab.press("space")
  saved = tab.stored(:local, "load") else panic("nothing was saved")
  (head, some(rest)) = saved.cut_text(`"positions":`) else panic("no load was saved")
  tail = rest.cut(']').1 else panic("the save is cut short")
  edited = head + `"positions":` + json.encode(positions) + tail
  tab.store(:local, "load", edited.replace(`"tosses_made":1`, `"tosses_made":` + "{tosses}"))
  tab.reload()
}

fn day_of(tab: BrowserTab) -> Int {
  tab.texts(css(".day"))[0].cut(' ').0.to_int() else panic("no day is shown")
}

// Plays a day as far as its certificate. With no pay, a grain of dust is rejected.
pub fn sell_for(tab: BrowserTab, pay: Int) {
  dig_up(tab, [
    if pay == 0 { several(1, :dust, 14) } else { gold_worth(digging_on(day_of(tab)), pay) },
  ])
  tab.click("Assay blanket 1")
}

// Plays a day for each pay, and moves on after each.
pub fn earn(tab: BrowserTab, pays: [Int]) {
  for pay in pays {
    sell_for(tab, pay)
    tab.click(css(".onward"))
  }
}
