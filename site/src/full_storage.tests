// A move that can't be saved: play goes on, the page says so, and the browser asks before leaving.
import test_tabs { BrowserTab, css, role }
import ./helpers {
  aim, check_the_counts, dig_at, expect_a_fresh_load, game_of, open_game, toss, unsaved_notice,
  wait_for_the_landing,
}
import ./rules/layouts { gold_worth }
import ./season_helpers { masthead, open_season, purse, start_season, throw_it_all_away }
import ./skip_ahead { dig_up, open_on_day_five }

with test_tabs

test "with storage full, a toss lands as usual, and the browser asks before a reload loses it" {
  tab = open_game()
  tab.set_storage_full(true)
  toss(tab)
  expect tab.is_visible("7 tosses left") and check_the_counts(tab, 550) == 0
  tab.reload()
  expect tab.browser_messages() == ["Leave site?"]
}

test "a toss that couldn't be saved isn't given back by the save before it" {
  tab = open_game()
  dig_at(tab, :mesa)
  toss(tab)
  tab.set_storage_full(true)
  toss(tab)
  tab.reload()
  expect tab.browser_messages() == ["Leave site?"]
  expect_a_fresh_load(tab, "Greenhorn Flat", 550)
}

test "once there's room again, the next toss saves the whole load" {
  tab = open_game()
  tab.set_storage_full(true)
  toss(tab)
  tab.set_storage_full(false)
  toss(tab)
  before = game_of(tab)
  tab.reload()
  expect game_of(tab) == before and tab.browser_messages().is_empty()
}

table Progress  | has_something_to_lose: Bool {
  untouched     | false
  in_the_air    | true
  half_sorted   | true
  ready_to_sell | true
  sold          | false
  blown_away    | false
  given_up      | false
}

fn play_until(tab: BrowserTab, progress: Progress) {
  if progress == :blown_away { aim(tab, 1040, 500) } else { aim(tab, 240, 50) }
  match progress {
    :untouched => return
    :in_the_air => tab.click(css(".go"))
    :half_sorted | :blown_away | :given_up => toss(tab)
    :ready_to_sell | :sold => for _ in 0..8 { toss(tab) }
  }

  if progress == :given_up { dig_at(tab, :gulch) }
  if progress == :sold {
    tab.click(css(".go"))
    tab.press("escape")
  }
}

test "each way out of a round warns just when there's something to lose" {
  set_time_limit(120s)
  (progress, is_storage_full) = (each(Progress.all), each(false, true))
  tab = open_game()
  tab.set_storage_full(is_storage_full)
  play_until(tab, progress)
  warnings = if progress.has_something_to_lose { 1 } else { 0 }
  tab.click("Diggings")
  expect tab.count(css("dialog .warning")) == warnings
  tab.click("Stay here")
  expect tab.is_visible(unsaved_notice) == (is_storage_full and progress.has_something_to_lose)
  tab.reload()
  expect tab.browser_messages().size == if is_storage_full { warnings } else { 0 }
}

test "a purchase that couldn't be saved stands, has the browser ask, and isn't undone by an older save" {
  tab = open_season()
  tab.set_storage_full(true)
  tab.click("Buy the broom")
  expect purse(tab) == 350
  tab.reload()
  expect tab.browser_messages() == ["Leave site?"] and masthead(tab) == "Greenhorn Flat | 70% | $0"
}

test "once there's room again, the next move saves the whole season" {
  tab = open_season()
  tab.set_storage_full(true)
  tab.click("Buy the broom")
  tab.set_storage_full(false)
  tab.click("Pay $100 and dig")
  tab.reload()
  expect purse(tab) == 250 and tab.browser_messages().is_empty()
}

test "a fee that couldn't be saved is said so, until a toss is saved" {
  tab = open_on_day_five()
  expect purse(tab) == 3150 and not tab.is_visible(unsaved_notice)
  tab.set_storage_full(true)
  tab.click("Pay $1,800 and dig")
  expect purse(tab) == 1350 and tab.texts(role(:alert)) == [unsaved_notice]
  tab.hide()
  tab.show()
  expect masthead(tab) == "Moonlight Wash | 85% | 5 of 5 | $1,350"
    and tab.is_visible(unsaved_notice)
  tab.set_storage_full(false)
  tab.click("Toss blanket 1")
  expect not tab.is_visible(unsaved_notice)
  tab.reload()
  expect masthead(tab) == "Moonlight Wash | 85% | 5 of 5 | $1,350"
    and tab.is_visible("7 tosses left")
}

table Move   | leaves_a_season_under_way: Bool {
  start      | true
  buy        | true
  pay        | true
  toss       | true
  sweep      | true
  sell       | true
  bust       | true
  go_broke   | false
  finish     | false
  give_it_up | false
}

// Plays up to the move, and fills the storage just before it.
fn fail_to_save(move: Move) -> BrowserTab {
  tab = if move == :finish { open_on_day_five() } else { open_season() }
  if move is :sweep | :go_broke { tab.click("Buy the broom") }
  if move is :sweep | :sell { dig_up(tab, [[], gold_worth(:flat, 700)]) }
  if move is :toss | :bust | :go_broke | :finish { tab.click(css(".pay")) }
  tab.set_storage_full(true)
  match move {
    :start => start_season(tab)
    :buy => tab.click("Buy the broom")
    :pay => tab.click(css(".pay"))
    :toss | :sell => tab.click(css(".go"))
    :sweep => tab.press("b")
    :bust | :go_broke | :finish => throw_it_all_away(tab)
    :give_it_up => dig_at(tab, :gulch)
  }

  // The browser asks about a load until its last grain is down.
  wait_for_the_landing(tab)
  tab
}

// A screen reader hears nothing that's behind a dialog.
fn says_it_is_unsaved(tab: BrowserTab) -> Bool {
  within = if tab.count(css("dialog")) == 0 { "main" } else { "dialog" }
  tab.count(css("{within} [role=alert]", text: unsaved_notice)) == 1
}

test "whichever move fails to save, the page says so just when the browser would ask" {
  set_time_limit(120s)
  move = each(Move.all)
  tab = fail_to_save(move)
  expect says_it_is_unsaved(tab) == move.leaves_a_season_under_way
  if move == :sell { tab.press("escape") }
  for opener in ["Diggings", "How to play"] {
    tab.click(opener)
    expect says_it_is_unsaved(tab) == move.leaves_a_season_under_way
    tab.press("escape")
  }

  tab.reload()
  expect tab.browser_messages().size == if move.leaves_a_season_under_way { 1 } else { 0 }
}

test "a save that fails takes the game from neither tab, until one of them saves" {
  (first, second) = (open_season(), open_game())
  first.set_storage_full(true)
  first.click("Buy the broom")
  for tab in [first, second] {
    tab.hide()
    tab.show()
  }

  expect first.stored(:local, "load") is none and [first, second].map(purse) == [350, 500]
  first.set_storage_full(false)
  second.click("Pay $100 and dig")
  expect [first, second].map(purse) == [400, 400]
  first.reload()
  expect first.browser_messages().is_empty()
}

test "a tab whose save another has erased says so, and has the browser ask too" {
  (first, second) = (open_season(), open_game())
  first.set_storage_full(true)
  first.click("Buy the broom")
  expect second.is_visible(unsaved_notice)
  second.reload()
  expect second.browser_messages() == ["Leave site?"]
}
