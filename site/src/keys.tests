import test_tabs { BrowserTab, css, wait }
import ./helpers { action, dig_at, open_game, open_stage, skip_to_the_sale, toss }

with test_tabs

test "the arrows aim, Space tosses and a digit chooses" {
  tab = open_game()
  for key in ["right", "right", "left", "down", "down", "up", "4"] { tab.press(key) }
  expect tab.value("Where to stand") == "190" and tab.value("How high") == "370"
  expect tab.is_visible("Toss blanket 1")
  tab.press("space")
  wait(5s)
  tab.press("4")
  expect tab.is_visible("7 tosses left") and tab.is_visible("Toss blanket 4")
}

test "a held arrow keeps walking, but a held Space tosses once" {
  tab = open_game()
  tab.key_down("right")
  tab.key_repeat("right")
  tab.key_up("right")
  expect tab.value("Where to stand") == "200"
  tab.focus("Toss blanket 1")
  tab.key_down("space")
  wait(5s)
  tab.key_repeat("space")
  tab.key_up("space")
  expect tab.is_visible("7 tosses left")
}

test "a control that has the focus keeps its own keys" {
  tab = open_game()
  tab.press_in("How high", "right")
  expect tab.value("Where to stand") == "180" and tab.value("How high") == "385"
  toss(tab)
  tab.press_in(css(".blanket-4"), "space")
  expect tab.is_visible("7 tosses left") and tab.is_visible("Toss blanket 4")
  tab.press_in("Diggings", "space")
  expect tab.is_visible("Where will you dig?") and tab.texts(css(".tosses")) == ["7 tosses left"]
}

test "a digit overrules the card that was clicked before it" {
  tab = open_game()
  toss(tab)
  tab.click(css(".blanket-4"))
  tab.press("3")
  tab.press("space")
  expect tab.is_visible("6 tosses left") and tab.texts(css(".blanket-3 .count")) == ["0 grains"]
}

test "Escape calls off a toss that's being aimed by hand" {
  (tab, _) = open_stage()
  tab.point_at(action, 300.0, 200.0)
  tab.pointer_down()
  wait(1s)
  expect tab.has_text(css(".coach"), "Let go to toss")
  tab.press("escape")
  tab.pointer_up()
  expect tab.is_visible("8 tosses left")
}

test "Space tosses straight after a digging is chosen" {
  tab = open_game()
  dig_at(tab, :gulch)
  tab.press("space")
  expect tab.is_visible("7 tosses left")
}

test "no button in the top bar changes the round, however often its key is pressed" {
  key = each("space", "enter")
  tab = open_game()
  dig_at(tab, :mesa)
  toss(tab)
  round = css("header dd, .cards, .tosses")
  before = tab.texts(round)
  for button in 1..=tab.count(css(".tools button")) {
    tab.focus(css(".tools button:nth-of-type({button})"))
    for _ in 0..3 {
      tab.press(key)
      expect tab.texts(round) == before
    }

    tab.press("escape")
  }
}

fn press_twice(tab: BrowserTab, target: Str, key: Str) {
  tab.press_in(target, key)
  wait(120ms)
  tab.press(key)
  expect tab.count(css("dialog")) == 0
}

test "a doubled key that closes a dialog spends no toss, and Space tosses a second later" {
  set_time_limit(120s)
  key = each("enter", "space")
  (opener, closer) = each(
    ("Diggings", "Stay here"),
    ("Diggings", css(".digging-gulch")),
    ("How to play", "Back to the shovel"),
    ("Assay blanket 1", "Dig here again"),
  )
  tab = open_game()
  if closer == "Dig here again" { skip_to_the_sale(tab) }
  tab.click(opener)
  press_twice(tab, closer, key)
  expect tab.is_visible("8 tosses left")
  wait(1s)
  tab.press("space")
  expect tab.is_visible("7 tosses left")
}

test "a doubled key on Stay here sells nothing" {
  tab = open_game()
  skip_to_the_sale(tab)
  tab.click("Diggings")
  press_twice(tab, "Stay here", each("enter", "space"))
  expect tab.is_visible("Assay blanket 1")
}
