// Several tabs or visits, which share one game, one fortune and one best season.
import json
import random
import test_tabs { BrowserTab, css, open_tab, wait }
import ./helpers {
  action, advice, aim, aim_of, best_season, dig_at, expect_a_fresh_load, game_of, numbers,
  open_game, play_eight_tosses, records, toss, wait_for_the_landing,
}
import ./rules/layouts { gold_worth }
import ./season_helpers { masthead, open_season, purse, start_season, throw_it_all_away }
import ./skip_ahead { dig_up, open_on_day_five, skip_to_the_sale }

with test_tabs

fn bust_and_move_on(tab: BrowserTab) {
  throw_it_all_away(tab)
  wait_for_the_landing(tab)
  tab.click(css(".go"))
}

test "a tab stays as it is while another only looks, and takes up what that one saves" {
  set_time_limit(120s)
  first = open_game()
  toss(first)
  first.click(css(".blanket-3"))
  aim(first, 385, 50)
  first.hide()
  second = open_game()
  first.show()
  expect first.is_visible("Toss blanket 3") and aim_of(first) == "385, 50"

  first.hide()
  start_season(second)
  second.click("Pay $100 and dig")
  saved = second.stored(:local, "load")
  first.show()
  expect masthead(first) == "Greenhorn Flat | 70% | 1 of 5 | $400"
  expect first.is_visible("8 tosses left") and first.stored(:local, "load") == saved

  toss(first)
  expect second.is_visible("7 tosses left") and game_of(second) == game_of(first)
}

test "a season that goes broke in one tab can't be played on in another" {
  set_time_limit(120s)
  first = open_season()
  first.click("Pay $100 and dig")
  bust_and_move_on(first)
  first.click("Pay $400 and dig")
  second = open_game()
  second.hide()
  bust_and_move_on(first)
  saved = first.stored(:local, "load")
  second.show()
  second.press("space")
  expect second.is_visible("Broke on day 3") and second.stored(:local, "load") == saved
  for tab in [first, second] {
    tab.reload()
    expect tab.is_visible("Broke on day 3")
  }
}

test "a tab that was frozen takes up a newer game as it's shown" {
  tab = open_game()
  tab.hide()
  tab.store(:local, "load", `{"season":[]}`, is_heard: false)
  tab.show()
  expect tab.is_visible("Pay $100 and dig")
}

test "a drag is dropped for a newer game, which keeps its own aim" {
  is_called_off = each(false, true)
  (first, second) = (open_game(), open_game())
  first.point_at(action, 600.0, 200.0)
  first.pointer_down()
  aim(second, 300, 200)
  toss(second)
  first.point_at(action, 700.0, 150.0)
  wait(1s)
  if is_called_off { first.press("escape") }
  first.pointer_up()
  expect aim_of(first) == "300, 200" and first.is_visible("7 tosses left")
}

test "a new load is taken up, even if it's saved in the same words as the last" {
  (first, second) = (open_game(), open_game())
  throw_it_all_away(first)
  wait(6s)
  saved = first.stored(:local, "load")
  expect first.is_visible("Dig a new load")
  dig_at(second, :flat)
  expect second.stored(:local, "load") == saved and game_of(first) == game_of(second)
}

test "a page that slept through a newer save doesn't play on, even if that has been erased" {
  tab = open_game()
  toss(tab)
  tab.store(:local, "load_stamp", "another page's", is_heard: false)
  tab.store(:local, "load", none, is_heard: false)
  tab.press("space")
  expect tab.is_visible("8 tosses left") and tab.stored(:local, "load") is none
}

type Move = start_a_load | start_a_season | buy | go_on | toss_away

// A move that doesn't suit the moment is left out.
fn make(tab: BrowserTab, move: Move) {
  can_toss = tab.count(css(".go"), showing: "Toss") == 1
  match move {
    :start_a_load => dig_at(tab, :gulch)
    :start_a_season => start_season(tab)
    :buy => if tab.is_visible("Buy the broom") { tab.click("Buy the broom") }
    :go_on if can_toss => toss(tab)
    :go_on => tab.click(css(".primary"))
    :toss_away => if can_toss {
      aim(tab, 1040, 500)
      toss(tab)
    }
  }
}

test "however two tabs take turns, the one that didn't save shows what a new visit would" {
  set_time_limit(5m)
  var rng = random.new(each(1..=3))
  (tabs, visitor) = ([open_game(), open_game()], open_game())
  visitor.hide()
  for _ in 0..12 {
    turn = rng.below(2)
    (mover, other) = (tabs[turn], tabs[1 - turn])
    before = other.stored(:local, "load")
    other.hide()
    mover.show()
    make(mover, if rng.below(2) == 0 { :go_on } else { Move.all[rng.below(Move.all.size)] })
    saved = mover.stored(:local, "load")
    if saved == before { continue }
    other.show()
    visitor.reload()
    expect game_of(other) == game_of(visitor) and other.stored(:local, "load") == saved
  }
}

type Situation = aiming | selling | certificate | bust | list | store | workday | account

fn open_at(situation: Situation) -> BrowserTab {
  tab = if situation is :store | :workday | :account { open_season() } else { open_game() }
  match situation {
    :aiming => toss(tab)
    :selling | :certificate => {
      skip_to_the_sale(tab)
      if situation == :certificate { tab.click(css(".go")) }
    }
    :bust => make(tab, :toss_away)
    :list => tab.click("Diggings")
    :store => {}
    :workday => for move in [Move.buy, :go_on, :go_on] { make(tab, move) }
    :account => for move in [Move.buy, :go_on, :toss_away, :go_on] { make(tab, move) }
  }

  tab
}

type Use = click(Text) | key(Text) | drag

const uses: List<(Situation, Use)> = [
  (:aiming, :click(".go")),
  (:aiming, :click(".blanket-3")),
  (:aiming, :key("space")),
  (:aiming, :key("right")),
  (:aiming, :drag),
  (:selling, :click(".go")),
  (:certificate, :click("dialog button:first-child")),
  (:bust, :key("space")),
  (:aiming, :click("[aria-label=Diggings]")),
  (:list, :click(".digging-mesa")),
  (:list, :click(".season button")),
  (:store, :click(".pay")),
  (:store, :click(".buy-broom")),
  (:workday, :click(".tools button")),
  (:workday, :key("b")),
  (:account, :click(".primary")),
]

// Any move would show in this game, since it has a toss, a tool's use and a choice to make.
fn newer_game() -> (Text?, List<Text>) {
  tab = open_tab("/", browser: "another")
  tab.set_frame_rate(4)
  start_season(tab)
  for move in [Move.buy, :go_on] { make(tab, move) }
  aim(tab, 400, 380)
  toss(tab)
  found = (tab.stored(:local, "load"), game_of(tab))
  tab.close()
  found
}

test "using a page that hasn't heard of a newer game takes that up, and does nothing else" {
  set_time_limit(5m)
  (saved, game) = newer_game()
  for (situation, use) in uses {
    tab = open_at(situation)
    fortune = tab.stored(:local, "fortune")
    tab.store(:local, "load", saved, is_heard: false)
    match use {
      :click(selector) => tab.click(css(selector))
      :key(key) => tab.press(key)
      :drag => {
        tab.point_at(action, 600.0, 200.0)
        tab.pointer_down()
        wait(1s)
        tab.pointer_up()
      }
    }

    expect (situation, use, game_of(tab)) == (situation, use, game)
    expect tab.stored(:local, "load") == saved and tab.stored(:local, "fortune") == fortune
    tab.store(:local, "load", none)
    tab.close()
  }
}

test "a key that's pressed during a drag does no more on such a page" {
  set_time_limit(120s)
  (saved, game) = newer_game()
  for button in [".tools button", ".digging-mesa", ".season button"] {
    tab = open_at(:workday)
    tab.point_at(action, 600.0, 200.0)
    tab.pointer_down()
    if button != ".tools button" { tab.press_in("Diggings", "enter") }
    tab.store(:local, "load", saved, is_heard: false)
    tab.press_in(css(button), "enter")
    wait(1s)
    tab.pointer_up()
    expect (button, game_of(tab)) == (button, game) and tab.stored(:local, "load") == saved
    tab.store(:local, "load", none)
    tab.close()
  }
}

test "a game that's taken up drops the news and brings its aim, and the sound's switch brings none" {
  set_time_limit(120s)
  first = open_season()
  first.click("Buy the broom")
  second = open_game()
  second.click("Pay $100 and dig")
  expect advice(first).starts_with("Gather the gold on one blanket")
    and not advice(first).contains("broom")

  aim(second, 300, 200)
  toss(second)
  aim(first, 900, 100)
  first.click(css(".blanket-3"))
  second.click("Turn sound off")
  expect aim_of(first) == "900, 100" and first.is_visible("Toss blanket 3")

  first.click("Broom")
  first.reload()
  expect aim_of(first) == "300, 200" and first.texts(css(".blanket-3 .count")) == ["0 grains"]
  expect first.texts(css(".used")) == ["Broom"] and first.is_visible("7 tosses left")
}

test "a toss that's left in the air is found landed, just where it was headed" {
  tab = open_game()
  tab.click("Toss blanket 1")
  other = open_game()
  expect tab.is_visible("In the air…") and not other.is_visible("In the air…")
  found = game_of(other)
  wait(5s)
  expect game_of(tab) == found
}

test "two tabs share one load, even while its toss is in the air" {
  set_time_limit(120s)
  (first, second) = (open_game(), open_game())
  expect first.stored_keys(:local).is_empty()
  dig_at(first, :mesa)
  expect_a_fresh_load(second, "Miser’s Mesa", 680)

  // The first tab's toss would land after the second's.
  first.click("Toss blanket 1")
  aim(second, 690, 50)
  second.click(css(".go"))
  wait(5s)
  third = open_game()
  expect game_of(first) == game_of(second) and game_of(third) == game_of(second)
  expect numbers(first, ".cards .count").sum() == 680 and first.is_visible("6 tosses left")

  toss(first)
  second.close()
  third.reload()
  expect game_of(third) == game_of(first) and third.is_visible("5 tosses left")
}

test "two tabs share one season, with every purchase, fee and toss of both" {
  first = open_season()
  second = open_game()
  first.click("Buy the broom")

  // A refusal saves nothing, so the other tab has nothing to take up.
  second.click("Buy the screen")
  expect first.is_visible("The broom is yours for the season.")
  second.click("Pay $100 and dig")
  first.press("space")
  third = open_game()
  for tab in [first, second, third] { expect purse(tab) == 250 and tab.is_visible("7 tosses left") }
}

test "no tab lowers the best season, even one that hasn't heard of it" {
  (other, best) = each((9000, "Best season $9,000"), (10, "Best season $4,350"))
  tab = open_on_day_five()
  dig_up(tab, [gold_worth(:wash, 3000)])
  tab.store(:local, "best_season", json.fill(`{"purse": ?}`, other), is_heard: false)
  tab.click("Assay blanket 1")
  tab.reload()
  expect tab.is_visible("Season finished") and best_season(tab) == [best]
}

test "pay goes to the digging that earned it, beside what another tab has just saved" {
  set_time_limit(120s)
  tab = open_game()
  play_eight_tosses(tab, :gulch)
  tab.click(css(".blanket-1"))
  worth = numbers(tab, ".blanket-1 .worth")[0]
  tab.store(:local, "fortune", `{"best_pay": [["gulch", 1], ["mesa", 40]]}`, is_heard: false)
  tab.click("Assay blanket 1")
  expect tab.texts(css(".origin")) == ["Blanket 1, from Fool’s Gulch"]
  expect numbers(tab, ".stamp") == [worth] and numbers(tab, ".fortune") == [worth + 40]
  tab.click("Dig here again")
  expect tab.texts(css("header dd"))[0] == "Fool’s Gulch"
  tab.reload()
  expect records(tab) == ["", "Best ${worth.with_commas()}", "", "Best $40", ""]
}
