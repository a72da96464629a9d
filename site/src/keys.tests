import test_tabs { css, wait }
import ./helpers { aim_of, dig_at, game_of, open_game, toss }
import ./skip_ahead { open_on_day_five }

with test_tabs

test "the arrows aim, Space tosses and a digit chooses" {
  tab = open_game()
  for key in ["right", "right", "left", "down", "down", "up", "4"] { tab.press(key) }
  expect tab.value("Where to stand") == "190" and tab.value("How high") == "370"
  expect tab.is_visible("Toss blanket 1")
  tab.press("space")
  wait(5s)
  tab.press("4")
  expect tab.is_visible("7 tosses left") and tab.is_visible("Toss blanket 4")
}

test "a held arrow keeps walking, but a held Space tosses once" {
  tab = open_game()
  tab.key_down("right")
  tab.key_repeat("right")
  tab.key_up("right")
  expect tab.value("Where to stand") == "200"
  tab.focus("Toss blanket 1")
  tab.key_down("space")
  wait(5s)
  tab.key_repeat("space")
  tab.key_up("space")
  expect tab.is_visible("7 tosses left")
}

test "a control that has the focus keeps its own keys" {
  tab = open_game()
  tab.press_in("How high", "right")
  expect tab.value("Where to stand") == "180" and tab.value("How high") == "385"
  toss(tab)
  tab.press_in(css(".blanket-4"), "space")
  expect tab.is_visible("7 tosses left") and tab.is_visible("Toss blanket 4")
  tab.press_in("Diggings", "space")
  expect tab.is_visible("Where will you dig?") and tab.texts(css(".tosses")) == ["7 tosses left"]
}

test "a digit overrules the card that was clicked before it" {
  tab = open_game()
  toss(tab)
  tab.click(css(".blanket-4"))
  tab.press("3")
  tab.press("space")
  expect tab.is_visible("6 tosses left") and tab.texts(css(".blanket-3 .count")) == ["0 grains"]
}

test "Space tosses straight after a digging is chosen" {
  tab = open_game()
  dig_at(tab, :gulch)
  tab.press("space")
  expect tab.is_visible("7 tosses left")
}

test "no button in the top bar changes the round, however often its key is pressed" {
  key = each("space", "enter")
  tab = open_game()
  dig_at(tab, :mesa)
  toss(tab)
  before = game_of(tab)
  for button in 1..=tab.count(css(".top-buttons button")) {
    tab.focus(css(".top-buttons button:nth-of-type({button})"))
    for _ in 0..3 {
      tab.press(key)
      expect game_of(tab) == before
    }

    tab.press("escape")
  }
}

test "the camp's keys do nothing at the store" {
  tab = open_on_day_five()
  saves = ["load", "load_stamp"].map(key => tab.stored(:local, key))
  shown = tab.screen()
  for key in ["2", "b", "s", "right"] {
    tab.press(key)
    expect tab.screen() == shown
  }

  expect ["load", "load_stamp"].map(key => tab.stored(:local, key)) == saves
  tab.click("Pay $1,800 and dig")
  expect aim_of(tab) == "180, 380"
}
