import test_tabs { BrowserTab, css, wait }
import ../helpers { advice, best_season, open_game, records }
import ../season_helpers { masthead, open_season, purse, start_season, throw_it_all_away }
import ../skip_ahead { earn }

with test_tabs

fn account_of(tab: BrowserTab) -> List<Text> {
  days = tab.texts(css(".account tbody :is(th, td)")).chunks(4).map(cells => cells.join(" | "))
  tab.texts(css(".account h2, .sum")) + days
}

test "two busts leave the player broke on day 3, with an account that outlasts a reload" {
  tab = open_season()
  tab.click("Pay $100 and dig")
  throw_it_all_away(tab)
  expect tab.is_visible("In the air…")
  tab.reload()
  expect masthead(tab) == "Fool’s Gulch | 75% | 2 of 5 | $400"
  tab.click("Pay $400 and dig")
  expect purse(tab) == 0
  throw_it_all_away(tab)
  wait(6s)
  tab.click("See the account")
  for _ in 0..2 {
    expect account_of(tab) == [
      "Broke on day 3",
      "Starting purse $500",
      "Final purse $0",
      "1 | None | $100 | None",
      "2 | None | $400 | None",
    ]
    expect advice(tab) == "Your purse of $0 won’t cover day 3’s fee of $900."
    tab.reload()
  }

  expect best_season(tab).is_empty()
  tab.click("Start another season")
  tab.reload()
  expect masthead(tab) == "Greenhorn Flat | 70% | 1 of 5 | $500"
}

fn play_a_good_season(tab: BrowserTab, last_pay: Int) {
  earn(tab, [900])
  expect purse(tab) == 1300
  tab.click("Buy the screen")
  tab.click("Buy the broom")
  expect purse(tab) == 400 and advice(tab).contains("won’t cover both")
  earn(tab, [1200])
  expect purse(tab) == 1200
  tab.click("Buy the broom")
  earn(tab, [1900])
  expect purse(tab) == 2050
  earn(tab, [2400])
  expect purse(tab) == 3150
  earn(tab, [last_pay])
}

test "a finished season accounts for every dollar, and leaves the fortune as it was" {
  set_time_limit(5m)
  tab = open_game()
  tab.store(:local, "fortune", `{"best_pay": [["flat", 300]]}`)
  start_season(tab)
  play_a_good_season(tab, 3000)
  expect account_of(tab) == [
    "Season finished", "Starting purse $500", "Final purse $4,350",
    "1 | None | $100 | $900", "2 | Screen $900 | $400 | $1,200", "3 | Broom $150 | $900 | $1,900",
    "4 | None | $1,300 | $2,400", "5 | None | $1,800 | $3,000",
  ]

  expect best_season(tab) == ["Best season $4,350"]
  tab.click("Start another season")
  play_a_good_season(tab, 0)
  expect account_of(tab)[2] == "Final purse $1,350" and best_season(tab) == ["Best season $4,350"]
  expect records(tab) == ["Best $300", "", "", "", ""]
}
