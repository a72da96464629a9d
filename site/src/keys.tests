import test_tabs { BrowserTab, css, wait }
import ./helpers { action, aim_of, dig_at, game_of, numbers, open_game, open_stage, toss }
import ./rules/layouts { gold_worth, several }
import ./skip_ahead { dig_up, open_on_day_five, skip_to_the_sale }

with test_tabs

test "the arrows aim, Space tosses and a digit chooses" {
  tab = open_game()
  for key in ["right", "right", "left", "down", "down", "up", "4"] { tab.press(key) }
  expect tab.value("Where to stand") == "190" and tab.value("How high") == "370"
  expect tab.is_visible("Toss blanket 1")
  tab.press("space")
  wait(5s)
  tab.press("4")
  expect tab.is_visible("7 tosses left") and tab.is_visible("Toss blanket 4")
}

test "a held arrow keeps walking, but a held Space tosses once" {
  tab = open_game()
  tab.key_down("right")
  tab.key_repeat("right")
  tab.key_up("right")
  expect tab.value("Where to stand") == "200"
  tab.focus("Toss blanket 1")
  tab.key_down("space")
  wait(5s)
  tab.key_repeat("space")
  tab.key_up("space")
  expect tab.is_visible("7 tosses left")
}

test "a control that has the focus keeps its own keys" {
  tab = open_game()
  tab.press_in("How high", "right")
  expect tab.value("Where to stand") == "180" and tab.value("How high") == "385"
  toss(tab)
  tab.press_in(css(".blanket-4"), "space")
  expect tab.is_visible("7 tosses left") and tab.is_visible("Toss blanket 4")
  tab.press_in("Diggings", "space")
  expect tab.is_visible("Where will you dig?") and tab.texts(css(".tosses")) == ["7 tosses left"]
}

test "a digit overrules the card that was clicked before it" {
  tab = open_game()
  toss(tab)
  tab.click(css(".blanket-4"))
  tab.press("3")
  tab.press("space")
  expect tab.is_visible("6 tosses left") and tab.texts(css(".blanket-3 .count")) == ["0 grains"]
}

test "Escape calls off a toss that's being aimed by hand" {
  (tab, _) = open_stage()
  tab.point_at(action, 300.0, 200.0)
  tab.pointer_down()
  wait(1s)
  expect tab.has_text(css(".coach"), "Let go to toss")
  tab.press("escape")
  tab.pointer_up()
  expect tab.is_visible("8 tosses left")
}

test "Space tosses straight after a digging is chosen" {
  tab = open_game()
  dig_at(tab, :gulch)
  tab.press("space")
  expect tab.is_visible("7 tosses left")
}

test "no button in the top bar changes the round, however often its key is pressed" {
  key = each("space", "enter")
  tab = open_game()
  dig_at(tab, :mesa)
  toss(tab)
  before = game_of(tab)
  for button in 1..=tab.count(css(".top-buttons button")) {
    tab.focus(css(".top-buttons button:nth-of-type({button})"))
    for _ in 0..3 {
      tab.press(key)
      expect game_of(tab) == before
    }

    tab.press("escape")
  }
}

fn press_twice(tab: BrowserTab, target: Str, key: Str) {
  tab.press_in(target, key)
  wait(120ms)
  tab.press(key)
  expect tab.count(css("dialog")) == 0
}

test "a doubled key that closes a dialog spends no toss, and Space tosses a second later" {
  set_time_limit(120s)
  key = each("enter", "space")
  (opener, closer) = each(
    ("Diggings", "Stay here"),
    ("Diggings", css(".digging-gulch")),
    ("How to play", "Back to the shovel"),
    ("Assay blanket 1", "Dig here again"),
  )
  tab = open_game()
  if closer == "Dig here again" { skip_to_the_sale(tab) }
  tab.click(opener)
  press_twice(tab, closer, key)
  expect tab.is_visible("8 tosses left")
  wait(1s)
  tab.press("space")
  expect tab.is_visible("7 tosses left")
}

test "a doubled key on Stay here sells nothing" {
  tab = open_game()
  skip_to_the_sale(tab)
  tab.click("Diggings")
  press_twice(tab, "Stay here", each("enter", "space"))
  expect tab.is_visible("Assay blanket 1")
}

type Dialog = list | help | certificate | season_certificate

// The list and the help open over a day that has tools to use and blankets to choose.
fn open_dialog(dialog: Dialog) -> BrowserTab {
  tab = if dialog == :certificate { open_game() } else { open_on_day_five() }
  if dialog == :certificate {
    skip_to_the_sale(tab)
  } else {
    piles = [gold_worth(:wash, 500), several(3, :dust, 50)]
    dig_up(tab, piles, tosses: if dialog == :season_certificate { 8 } else { 7 })
  }

  tab.click(match dialog {
    :list => "Diggings"
    :help => "How to play"
    :certificate | :season_certificate => css(".go")
  })

  tab
}

test "for half a second after a key closes any dialog by any button, no control takes either key" {
  set_time_limit(5m)
  (dialog, closing_key) = (each(Dialog.all), each("enter", "space"))
  tab = open_dialog(dialog)

  // Only the list has several buttons. Its last one keeps the day, so that goes first.
  for i, closer in tab.texts(css("dialog button")).reversed() {
    if i > 0 { tab.click("Diggings") }
    tab.press_in(css("dialog button", text: closer), closing_key)
    expect tab.count(css("dialog")) == 0
    (shown, saved) = (game_of(tab), tab.stored(:local, "load"))
    for key in ["enter", "space"] { tab.press(key) }
    wait(450ms)
    for control in [".go", ".tools button:last-child", ".blanket-2:enabled", "#board .primary"] {
      for key in ["enter", "space"] {
        if tab.count(css(control)) == 1 { tab.press_in(css(control), key) }
      }
    }

    expect (closer, game_of(tab)) == (closer, shown) and tab.stored(:local, "load") == saved
  }
}

test "either key works again after half a second, with no click" {
  set_time_limit(120s)
  (key, dialog) = (each("enter", "space"), each(Dialog.help, Dialog.certificate))
  tab = open_dialog(dialog)
  tab.press_in(css("dialog button"), key)
  before = numbers(tab, ".tosses")[0]
  wait(500ms)
  tab.press(key)
  expect numbers(tab, ".tosses") == [before - 1]
}

test "a doubled key makes no move however long its second press is held" {
  key = each("enter", "space")
  tab = open_game()
  tab.click("Diggings")
  tab.press_in("Stay here", key)
  tab.key_down(key)
  for _ in 0..4 {
    wait(300ms)
    tab.key_repeat(key)
  }

  tab.key_up(key)
  expect tab.count(css("dialog")) == 0 and tab.is_visible("8 tosses left")
}

test "the top bar and a dialog take keys straight after one closes, and Escape holds up nothing" {
  tab = open_game()
  tab.click("How to play")
  tab.press("escape")
  tab.press("space")
  expect tab.is_visible("7 tosses left")
  for _ in 0..2 {
    tab.press_in("Diggings", "enter")
    tab.press_in("Stay here", "space")
    expect tab.count(css("dialog")) == 0
  }
}

test "the camp's keys do nothing at the store" {
  tab = open_on_day_five()
  saves = ["load", "load_stamp"].map(key => tab.stored(:local, key))
  shown = tab.screen()
  for key in ["2", "b", "s", "right"] {
    tab.press(key)
    expect tab.screen() == shown
  }

  expect ["load", "load_stamp"].map(key => tab.stored(:local, key)) == saves
  tab.click("Pay $1,800 and dig")
  expect aim_of(tab) == "180, 380"
}
