// A page whose game has been saved over by another tab, or by a later visit.
import test_tabs { BrowserTab, css, wait }
import ./helpers { aim, aim_of, open_game, reading_of, toss }
import ./season_helpers { masthead, open_season, start_season, throw_it_all_away }

with test_tabs

fn bust_and_move_on(tab: BrowserTab) {
  throw_it_all_away(tab)
  while tab.is_visible("In the air…") { wait(500ms) }
  tab.click(css(".go"))
}

test "a tab stays as it is while another only looks, and takes up what that one saves" {
  set_time_limit(120s)
  first = open_game()
  toss(first)
  first.click(css(".blanket-3"))
  aim(first, 385, 50)
  first.hide()
  second = open_game()
  first.show()
  expect first.is_visible("Toss blanket 3") and aim_of(first) == "385, 50"

  first.hide()
  start_season(second)
  second.click("Pay $100 and dig")
  saved = second.stored(:local, "load")
  first.show()
  expect masthead(first) == "Greenhorn Flat | 70% | 1 of 5 | $400"
  expect first.is_visible("8 tosses left") and first.stored(:local, "load") == saved

  toss(first)
  expect second.is_visible("7 tosses left") and reading_of(second) == reading_of(first)
}

test "a season that goes broke in one tab can't be played on in another" {
  set_time_limit(120s)
  first = open_season()
  first.click("Pay $100 and dig")
  bust_and_move_on(first)
  first.click("Pay $400 and dig")
  second = open_game()
  second.hide()
  bust_and_move_on(first)
  saved = first.stored(:local, "load")
  second.show()
  second.press("space")
  expect second.is_visible("Broke on day 3") and second.stored(:local, "load") == saved
  for tab in [first, second] {
    tab.reload()
    expect tab.is_visible("Broke on day 3")
  }
}
