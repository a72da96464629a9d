// The warning before a toss that may spoil a good blanket.
import test_tabs { css, wait }
import ./helpers { action, advice, aim, aim_of, marks, open_game, open_stage }
import ./rules/grains { Grain }
import ./rules/layouts { gold, pyrite }
import ./season_helpers { open_season }
import ./skip_ahead { dig_up, resume_load }

with test_tabs

const warning = "This toss may spoil blanket 2, which would fetch $60 now."

const usual_advice =
  "Blanket 2 would fetch $60. Toss another so that its gold lands there and its pyrite flies past."

const gold_and_pyrite: List<List<Grain>> = [[], gold(4), [], pyrite(7)]

test "the card and the advice warn of a blanket at risk, and follow the aim and the choice" {
  tab = open_game()
  resume_load(tab, gold_and_pyrite, stand: 835)
  saved = tab.stored(:local, "load")
  tab.press("4")
  aim(tab, 385, 50)
  expect marks(tab) == ["2 At risk"] and advice(tab) == warning
  expect tab.texts(css(".blanket-2 :is(.count, .purity, .worth)"))
    == ["4 grains", "100% pure", "$60 in gold"]
  tab.press("2")
  expect marks(tab) == ["2 Passes"] and advice(tab) == usual_advice
  tab.press("4")
  expect marks(tab) == ["2 At risk"]
  aim(tab, 835, 50)
  expect marks(tab) == ["2 Passes"] and advice(tab) == usual_advice
  expect tab.stored(:local, "load") == saved and tab.stored_keys(:local) == ["load"]
}

test "the warning goes by the digging's posted purity" {
  tab = open_game()
  resume_load(tab, [[], gold(4), [], pyrite(1)])
  expect marks(tab) == ["2 Passes"] and advice(tab) == usual_advice
  resume_load(tab, [[], gold(4), [], pyrite(1)], stand: 380, digging: :mesa)
  expect marks(tab) == ["2 At risk"] and advice(tab) == warning
}

test "there's no warning if enough gold lands too, or of a blanket that wouldn't pass" {
  tab = open_game()
  resume_load(tab, [[], gold(1), [], pyrite(1) + gold(4)])
  tab.press("4")
  expect marks(tab) == ["2 Passes", "4 Passes"] and advice(tab).starts_with("Blanket 4 would fetch")
  resume_load(tab, [[], gold(4) + pyrite(3), [], pyrite(4)])
  tab.press("4")
  expect marks(tab).is_empty() and advice(tab).starts_with("No blanket is 70% pure yet.")
}

test "every blanket at risk is marked, and the advice names the dearest" {
  (on_second, named) = each((3, 3), (4, 2))
  tab = open_game()
  resume_load(tab, [[], gold(on_second), gold(4), [], pyrite(7)], stand: 455)
  tab.press("5")
  expect marks(tab) == ["2 At risk", "3 At risk"]
  expect advice(tab) == "This toss may spoil blanket {named}, which would fetch $60 now."
}

// From here, the pyrite comes down on blanket 2 in a lull, and flies past it in a gust.
test "the warning comes and goes with the wind, on the card and in the advice together" {
  tab = open_game()
  resume_load(tab, [[], gold(4), [], pyrite(4)], digging: :pass)
  aim(tab, 200, 200)
  var seen = Set<Text>()
  for _ in 0..30 {
    wait(500ms)
    seen.add("{marks(tab).join(", ")}: {advice(tab)}")
  }

  expect seen.size == 2
    and seen.has("2 At risk: {warning}")
    and seen.has("2 Passes: {usual_advice}")
}

test "a drag is warned of, and calling it off takes the warning away" {
  (tab, stage) = open_stage()
  resume_load(tab, gold_and_pyrite, stand: 835)
  saved = tab.stored(:local, "load")
  tab.point_at(action, 800.0, 200.0)
  tab.pointer_down()
  tab.point_at(action, 385.0, stage.row_top() - 30.0)
  wait(1s)
  expect aim_of(tab) == "385, 50" and marks(tab) == ["2 At risk"]
  expect advice(tab) == "{warning} Let go to toss, or slide down to the blankets to call it off."
  tab.press("escape")
  tab.pointer_up()
  expect aim_of(tab) == "835, 50" and marks(tab) == ["2 Passes"] and advice(tab) == usual_advice
  expect tab.is_visible("7 tosses left") and tab.stored(:local, "load") == saved
}

test "a toss that's warned of is made at once, and there's no warning while it's in the air" {
  tab = open_game()
  resume_load(tab, gold_and_pyrite)
  expect advice(tab) == warning
  tab.click("Toss blanket 4")
  expect tab.is_visible("6 tosses left") and marks(tab) == ["2 Passes"]
  while tab.is_visible("In the air…") {
    expect not tab.is_visible("At risk") and advice(tab) == "The wind does the washing…"
    wait(250ms)
  }

  expect tab.texts(css(".blanket-2 .purity")) == ["39% pure"]
}

test "there's no warning after the eighth toss" {
  tab = open_game()
  resume_load(tab, gold_and_pyrite, tosses: 8)
  tab.press("4")
  expect aim_of(tab) == "385, 50" and marks(tab) == ["2 Passes"]
  expect advice(tab)
    == "That’s eight tosses. Choose one blanket for the assayer. Blanket 4 would be rejected."
}

test "a tool's news stays, with the warning after it" {
  tab = open_season()
  tab.click("Buy the broom")
  dig_up(tab, gold_and_pyrite, tosses: 1)
  for key in ["4", "b"] { tab.press(key) }
  aim(tab, 385, 50)
  news = "The broom swept 7 grains from blanket 4 onto blanket 3."
  expect tab.is_visible("Toss blanket 3") and marks(tab) == ["2 At risk"]
  expect advice(tab) == "{news} {warning}"
  aim(tab, 835, 50)
  expect advice(tab) == news
  aim(tab, 385, 50)
  tab.press("b")
  expect advice(tab) == "The broom works once a day, and you’ve used it. {warning}"
}
