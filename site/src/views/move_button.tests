// Double clicks.
import test_tabs { css, wait }
import ../helpers { advice, open_game, play_eight_tosses }
import ../season_helpers { masthead, open_season, purse, throw_it_all_away }

with test_tabs

test "pressing twice spends one toss" {
  tab = open_game()
  tab.double_click("Toss blanket 1")
  wait(5s)
  expect tab.is_visible("7 tosses left")
}

test "a double click neither dismisses the certificate nor tosses the next load" {
  set_time_limit(120s)
  tab = open_game()
  play_eight_tosses(tab)
  tab.double_click(css(".go"))
  expect tab.is_visible("Certificate of Assay")
  tab.press("escape")
  tab.double_click(css(".go"))
  expect tab.is_visible("8 tosses left")
}

test "a double click on a button of the store or the account counts as one" {
  tab = open_season()
  tab.double_click("Buy the broom")
  expect purse(tab) == 350 and advice(tab) == "The broom is yours for the season."
  tab.double_click("Pay $100 and dig")
  expect purse(tab) == 250 and tab.is_visible("8 tosses left")
  throw_it_all_away(tab)
  wait(6s)
  tab.click("See the account")
  expect tab.is_visible("Broke on day 2")
  tab.double_click("Start another season")
  expect masthead(tab) == "Greenhorn Flat | 70% | 1 of 5 | $500" and tab.is_visible("The store")
  expect tab.texts(css(".store li button")) == ["Buy the broom", "Buy the screen"]
}
