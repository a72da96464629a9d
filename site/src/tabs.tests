// A page whose game has been saved over by another tab, or by a later visit.
import random
import test_tabs { BrowserTab, css, open_tab, wait }
import ./helpers { action, aim, aim_of, dig_at, open_game, reading_of, toss }
import ./season_helpers { masthead, open_season, start_season, throw_it_all_away }

with test_tabs

fn bust_and_move_on(tab: BrowserTab) {
  throw_it_all_away(tab)
  while tab.is_visible("In the air…") { wait(500ms) }
  tab.click(css(".go"))
}

test "a tab stays as it is while another only looks, and takes up what that one saves" {
  set_time_limit(120s)
  first = open_game()
  toss(first)
  first.click(css(".blanket-3"))
  aim(first, 385, 50)
  first.hide()
  second = open_game()
  first.show()
  expect first.is_visible("Toss blanket 3") and aim_of(first) == "385, 50"

  first.hide()
  start_season(second)
  second.click("Pay $100 and dig")
  saved = second.stored(:local, "load")
  first.show()
  expect masthead(first) == "Greenhorn Flat | 70% | 1 of 5 | $400"
  expect first.is_visible("8 tosses left") and first.stored(:local, "load") == saved

  toss(first)
  expect second.is_visible("7 tosses left") and reading_of(second) == reading_of(first)
}

test "a season that goes broke in one tab can't be played on in another" {
  set_time_limit(120s)
  first = open_season()
  first.click("Pay $100 and dig")
  bust_and_move_on(first)
  first.click("Pay $400 and dig")
  second = open_game()
  second.hide()
  bust_and_move_on(first)
  saved = first.stored(:local, "load")
  second.show()
  second.press("space")
  expect second.is_visible("Broke on day 3") and second.stored(:local, "load") == saved
  for tab in [first, second] {
    tab.reload()
    expect tab.is_visible("Broke on day 3")
  }
}

type Move = start_a_load | start_a_season | buy | go_on | bust

// A move that doesn't suit the moment is left out.
fn make(tab: BrowserTab, move: Move) {
  can_toss = tab.count(css(".go"), showing: "Toss") == 1
  match move {
    :start_a_load => dig_at(tab, :gulch)
    :start_a_season => start_season(tab)
    :buy => if tab.is_visible("Buy the broom") { tab.click("Buy the broom") }
    :go_on if can_toss => toss(tab)
    :go_on => tab.click(css(".primary"))
    :bust => if can_toss { throw_it_all_away(tab) }
  }

  while tab.is_visible("In the air…") { wait(500ms) }
}

test "however two tabs take turns, the one that didn't save shows what a new visit would" {
  set_time_limit(120s)
  var rng = random.new(each(1..=3))
  (tabs, visitor) = ([open_game(), open_game()], open_game())
  visitor.hide()
  for _ in 0..12 {
    turn = rng.below(2)
    (mover, other) = (tabs[turn], tabs[1 - turn])
    before = other.stored(:local, "load")
    other.hide()
    mover.show()
    make(mover, if rng.below(2) == 0 { :go_on } else { Move.all[rng.below(Move.all.size)] })
    saved = mover.stored(:local, "load")
    if saved == before { continue }
    other.show()
    visitor.reload()
    expect reading_of(other) == reading_of(visitor) and other.stored(:local, "load") == saved
  }
}

type Situation = aiming | selling | certificate | bust | list | store | workday | account

fn open_at(situation: Situation) -> BrowserTab {
  tab = if situation is :store | :workday | :account { open_season() } else { open_game() }
  match situation {
    :aiming => toss(tab)
    :selling | :certificate => {
      toss(tab)
      saved = tab.stored(:local, "load") else panic("nothing was saved")
      tab.store(:local, "load", saved.replace(`"tosses_made":1`, `"tosses_made":8`))
      tab.reload()
      if situation == :certificate { tab.click(css(".go")) }
    }
    :bust => make(tab, :bust)
    :list => tab.click("Diggings")
    :store => {}
    :workday => for move in [Move.buy, :go_on, :go_on] { make(tab, move) }
    :account => for move in [Move.buy, :go_on, :bust, :go_on] { make(tab, move) }
  }

  tab
}

type Use = click(Text) | key(Text) | drag

const uses: List<(Situation, Use)> = [
  (:aiming, :click(".go")),
  (:aiming, :click(".blanket-3")),
  (:aiming, :key("space")),
  (:aiming, :key("right")),
  (:aiming, :drag),
  (:selling, :click(".go")),
  (:certificate, :click("dialog button:first-child")),
  (:bust, :key("space")),
  (:list, :click(".digging-mesa")),
  (:list, :click(".season button")),
  (:store, :click(".pay")),
  (:store, :click(".buy-broom")),
  (:workday, :click(".kit button")),
  (:workday, :key("b")),
  (:account, :click(".primary")),
]

// Any move would show in this game, since it has a toss, a tool's use and a choice to make.
fn newer_game() -> (Text?, List<Text>) {
  tab = open_tab("/", browser: "another")
  tab.set_frame_rate(4)
  start_season(tab)
  for move in [Move.buy, :go_on] { make(tab, move) }
  aim(tab, 400, 380)
  toss(tab)
  found = (tab.stored(:local, "load"), reading_of(tab))
  tab.close()
  found
}

test "using a page that hasn't heard of a newer game takes that up, and does nothing else" {
  set_time_limit(5m)
  (saved, reading) = newer_game()
  for (situation, use) in uses {
    tab = open_at(situation)
    tab.store(:local, "load", saved, is_heard: false)
    match use {
      :click(selector) => tab.click(css(selector))
      :key(key) => tab.press(key)
      :drag => {
        tab.point_at(action, 600.0, 200.0)
        tab.pointer_down()
        wait(1s)
        tab.pointer_up()
      }
    }

    expect (situation, use, reading_of(tab)) == (situation, use, reading)
    expect tab.stored(:local, "load") == saved and tab.stored(:local, "fortune") is none
    tab.store(:local, "load", none)
    tab.close()
  }
}
