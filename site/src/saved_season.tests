// A season with several tabs, full storage or a damaged save.
import json
import test_tabs { BrowserTab, css, role }
import ./helpers { best_season, dig_at, open_game, unsaved_notice, wait_for_the_landing }
import ./rules/layouts { gold_worth }
import ./season_helpers { masthead, open_season, purse, start_season, throw_it_all_away }
import ./skip_ahead { dig_up, earn, open_on_day_five }

with test_tabs

test "no tab lowers the best season, even one that hasn't heard of it" {
  (other, best) = each((9000, "Best season $9,000"), (10, "Best season $4,350"))
  tab = open_on_day_five()
  dig_up(tab, [gold_worth(:wash, 3000)])
  tab.store(:local, "best_season", json.fill(`{"purse": ?}`, other), is_heard: false)
  tab.click("Assay blanket 1")
  tab.reload()
  expect tab.is_visible("Season finished") and best_season(tab) == [best]
}

test "a bust on day 5 sets the best season, even at $0 and if it's left in the air" {
  tab = open_on_day_five(fourth_pay: 1050)
  tab.click("Pay $1,800 and dig")
  expect best_season(tab).is_empty()
  throw_it_all_away(tab)
  tab.reload()
  expect tab.is_visible("Season finished") and best_season(tab) == ["Best season $0"]
}

test "a damaged season is dropped for a single load, and the fortune and best season are untouched" {
  tab = open_game()
  tab.store(:local, "fortune", `{"best_pay": [["flat", 900]]}`)
  tab.store(:local, "best_season", `{"purse": 4350}`)
  start_season(tab)
  tab.click("Buy the broom")
  earn(tab, [700])
  saved = tab.stored(:local, "load") else panic("nothing was saved")
  tab.store(:local, "load", saved.replace("700", each("5000", "gold!")))
  tab.reload()
  expect masthead(tab) == "Greenhorn Flat | 70% | $900" and tab.is_visible("8 tosses left")
  expect tab.texts(css(".controls button")) == ["Toss blanket 1"]
  expect best_season(tab) == ["Best season $4,350"]
}

test "two tabs share one season, with every purchase, fee and toss of both" {
  first = open_season()
  second = open_game()
  first.click("Buy the broom")

  // A refusal saves nothing, so the other tab has nothing to take up.
  second.click("Buy the screen")
  expect first.is_visible("The broom is yours for the season.")
  second.click("Pay $100 and dig")
  first.press("space")
  third = open_game()
  for tab in [first, second, third] { expect purse(tab) == 250 and tab.is_visible("7 tosses left") }
}

test "a purchase that couldn't be saved stands, has the browser ask, and isn't undone by an older save" {
  tab = open_season()
  tab.set_storage_full(true)
  tab.click("Buy the broom")
  expect purse(tab) == 350
  tab.reload()
  expect tab.browser_messages() == ["Leave site?"] and masthead(tab) == "Greenhorn Flat | 70% | $0"
}

test "once there's room again, the next move saves the whole season" {
  tab = open_season()
  tab.set_storage_full(true)
  tab.click("Buy the broom")
  tab.set_storage_full(false)
  tab.click("Pay $100 and dig")
  tab.reload()
  expect purse(tab) == 250 and tab.browser_messages().is_empty()
}

test "a fee that couldn't be saved is said so, until a toss is saved" {
  tab = open_on_day_five()
  expect purse(tab) == 3150 and not tab.is_visible(unsaved_notice)
  tab.set_storage_full(true)
  tab.click("Pay $1,800 and dig")
  expect purse(tab) == 1350 and tab.texts(role(:alert)) == [unsaved_notice]
  tab.hide()
  tab.show()
  expect masthead(tab) == "Moonlight Wash | 85% | 5 of 5 | $1,350"
    and tab.is_visible(unsaved_notice)
  tab.set_storage_full(false)
  tab.click("Toss blanket 1")
  expect not tab.is_visible(unsaved_notice)
  tab.reload()
  expect masthead(tab) == "Moonlight Wash | 85% | 5 of 5 | $1,350"
    and tab.is_visible("7 tosses left")
}

table Move   | leaves_a_season_under_way: Bool {
  start      | true
  buy        | true
  pay        | true
  toss       | true
  sweep      | true
  sell       | true
  bust       | true
  go_broke   | false
  finish     | false
  give_it_up | false
}

// Plays up to the move, and fills the storage just before it.
fn fail_to_save(move: Move) -> BrowserTab {
  tab = if move == :finish { open_on_day_five() } else { open_season() }
  if move is :sweep | :go_broke { tab.click("Buy the broom") }
  if move is :sweep | :sell { dig_up(tab, [[], gold_worth(:flat, 700)]) }
  if move is :toss | :bust | :go_broke | :finish { tab.click(css(".pay")) }
  tab.set_storage_full(true)
  match move {
    :start => start_season(tab)
    :buy => tab.click("Buy the broom")
    :pay => tab.click(css(".pay"))
    :toss | :sell => tab.click(css(".go"))
    :sweep => tab.press("b")
    :bust | :go_broke | :finish => throw_it_all_away(tab)
    :give_it_up => dig_at(tab, :gulch)
  }

  // The browser asks about a load until its last grain is down.
  wait_for_the_landing(tab)
  tab
}

// A screen reader hears nothing that's behind a dialog.
fn says_it_is_unsaved(tab: BrowserTab) -> Bool {
  within = if tab.count(css("dialog")) == 0 { "main" } else { "dialog" }
  tab.count(css("{within} [role=alert]", text: unsaved_notice)) == 1
}

test "whichever move fails to save, the page says so just when the browser would ask" {
  set_time_limit(120s)
  move = each(Move.all)
  tab = fail_to_save(move)
  expect says_it_is_unsaved(tab) == move.leaves_a_season_under_way
  if move == :sell { tab.press("escape") }
  for opener in ["Diggings", "How to play"] {
    tab.click(opener)
    expect says_it_is_unsaved(tab) == move.leaves_a_season_under_way
    tab.press("escape")
  }

  tab.reload()
  expect tab.browser_messages().size == if move.leaves_a_season_under_way { 1 } else { 0 }
}
