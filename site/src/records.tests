// Earning a record for the fortune, and a best season.
import test_tabs { css }
import ./helpers { best_season, numbers, open_game, play_eight_tosses }
import ./season_helpers { throw_it_all_away }
import ./skip_ahead { open_on_day_five }

with test_tabs

test "pay joins the fortune, which outlasts a reload" {
  set_time_limit(120s)
  tab = open_game()
  play_eight_tosses(tab)
  tab.click("Assay blanket 1")
  paid = numbers(tab, ".stamp")[0]
  tab.click("On to Fool’s Gulch")
  expect tab.texts(css("header dd")) == ["Fool’s Gulch", "75%", "${paid}"]
  tab.reload()
  tab.click("Diggings")
  expect tab.texts(css(".digging-flat .record")) == ["Best ${paid}"]
}

test "a bust on day 5 sets the best season, even at $0 and if it's left in the air" {
  tab = open_on_day_five(fourth_pay: 1050)
  tab.click("Pay $1,800 and dig")
  expect best_season(tab).is_empty()
  throw_it_all_away(tab)
  tab.reload()
  expect tab.is_visible("Season finished") and best_season(tab) == ["Best season $0"]
}
