// A season with several tabs, full storage or a damaged save.
import test_tabs { css }
import ./helpers { best_season, open_game }
import ./season_helpers { masthead, start_season, throw_it_all_away }
import ./skip_ahead { earn, open_on_day_five }

with test_tabs

test "a bust on day 5 sets the best season, even at $0 and if it's left in the air" {
  tab = open_on_day_five(fourth_pay: 1050)
  tab.click("Pay $1,800 and dig")
  expect best_season(tab).is_empty()
  throw_it_all_away(tab)
  tab.reload()
  expect tab.is_visible("Season finished") and best_season(tab) == ["Best season $0"]
}

test "a damaged season is dropped for a single load, and the fortune and best season are untouched" {
  tab = open_game()
  tab.store(:local, "fortune", `{"best_pay": [["flat", 900]]}`)
  tab.store(:local, "best_season", `{"purse": 4350}`)
  start_season(tab)
  tab.click("Buy the broom")
  earn(tab, [700])
  saved = tab.stored(:local, "load") else panic("nothing was saved")
  tab.store(:local, "load", saved.replace("700", each("5000", "gold!")))
  tab.reload()
  expect masthead(tab) == "Greenhorn Flat | 70% | $900" and tab.is_visible("8 tosses left")
  expect tab.texts(css(".controls button")) == ["Toss blanket 1"]
  expect best_season(tab) == ["Best season $4,350"]
}
