// Steps and readings that the page's tests of a season share.
import test_tabs { BrowserTab, css }
import ./helpers { aim, numbers, open_game }

pub fn start_season(tab: BrowserTab) {
  tab.click("Diggings")
  tab.click("Start a season")
}

pub fn open_season() -> BrowserTab {
  tab = open_game()
  start_season(tab)
  tab
}

// The digging, its posted purity, and then either the fortune or the day and the purse.
pub fn masthead(tab: BrowserTab) -> Text { tab.texts(css("header dd")).join(" | ") }

pub fn purse(tab: BrowserTab) -> Int { numbers(tab, ".purse")[0] }

pub fn throw_it_all_away(tab: BrowserTab) {
  aim(tab, 1040, 500)
  tab.click("Toss blanket 1")
}
