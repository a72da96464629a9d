// Enter or Space, pressed twice on a dialog's button.
import test_tabs { BrowserTab, css, wait }
import ./helpers { game_of, numbers, open_game }
import ./rules/layouts { gold_worth, several }
import ./skip_ahead { dig_up, open_on_day_five, skip_to_the_sale }

with test_tabs

fn press_twice(tab: BrowserTab, target: Str, key: Str) {
  tab.press_in(target, key)
  wait(120ms)
  tab.press(key)
  expect tab.count(css("dialog")) == 0
}

test "a doubled key that closes a dialog spends no toss, and Space tosses a second later" {
  set_time_limit(120s)
  key = each("enter", "space")
  (opener, closer) = each(
    ("Diggings", "Stay here"),
    ("Diggings", css(".digging-gulch")),
    ("How to play", "Back to the shovel"),
    ("Assay blanket 1", "Dig here again"),
  )
  tab = open_game()
  if closer == "Dig here again" { skip_to_the_sale(tab) }
  tab.click(opener)
  press_twice(tab, closer, key)
  expect tab.is_visible("8 tosses left")
  wait(1s)
  tab.press("space")
  expect tab.is_visible("7 tosses left")
}

test "a doubled key on Stay here sells nothing" {
  tab = open_game()
  skip_to_the_sale(tab)
  tab.click("Diggings")
  press_twice(tab, "Stay here", each("enter", "space"))
  expect tab.is_visible("Assay blanket 1")
}

type Dialog = list | help | certificate | season_certificate

// The list and the help open over a day that has tools to use and blankets to choose.
fn open_dialog(dialog: Dialog) -> BrowserTab {
  tab = if dialog == :certificate { open_game() } else { open_on_day_five() }
  if dialog == :certificate {
    skip_to_the_sale(tab)
  } else {
    piles = [gold_worth(:wash, 500), several(3, :dust, 50)]
    dig_up(tab, piles, tosses: if dialog == :season_certificate { 8 } else { 7 })
  }

  tab.click(match dialog {
    :list => "Diggings"
    :help => "How to play"
    :certificate | :season_certificate => css(".go")
  })

  tab
}

test "for half a second after a key closes any dialog by any button, no control takes either key" {
  set_time_limit(5m)
  (dialog, closing_key) = (each(Dialog.all), each("enter", "space"))
  tab = open_dialog(dialog)

  // Only the list has several buttons. Its last one keeps the day, so that goes first.
  for i, closer in tab.texts(css("dialog button")).reversed() {
    if i > 0 { tab.click("Diggings") }
    tab.press_in(css("dialog button", text: closer), closing_key)
    expect tab.count(css("dialog")) == 0
    (shown, saved) = (game_of(tab), tab.stored(:local, "load"))
    for key in ["enter", "space"] { tab.press(key) }
    wait(450ms)
    for control in [".go", ".tools button:last-child", ".blanket-2:enabled", "#board .primary"] {
      for key in ["enter", "space"] {
        if tab.count(css(control)) == 1 { tab.press_in(css(control), key) }
      }
    }

    expect (closer, game_of(tab)) == (closer, shown) and tab.stored(:local, "load") == saved
  }
}

test "either key works again after half a second, with no click" {
  set_time_limit(120s)
  (key, dialog) = (each("enter", "space"), each(Dialog.help, Dialog.certificate))
  tab = open_dialog(dialog)
  tab.press_in(css("dialog button"), key)
  before = numbers(tab, ".tosses")[0]
  wait(500ms)
  tab.press(key)
  expect numbers(tab, ".tosses") == [before - 1]
}

test "a doubled key makes no move however long its second press is held" {
  key = each("enter", "space")
  tab = open_game()
  tab.click("Diggings")
  tab.press_in("Stay here", key)
  tab.key_down(key)
  for _ in 0..4 {
    wait(300ms)
    tab.key_repeat(key)
  }

  tab.key_up(key)
  expect tab.count(css("dialog")) == 0 and tab.is_visible("8 tosses left")
}

test "the top bar and a dialog take keys straight after one closes, and Escape holds up nothing" {
  tab = open_game()
  tab.click("How to play")
  tab.press("escape")
  tab.press("space")
  expect tab.is_visible("7 tosses left")
  for _ in 0..2 {
    tab.press_in("Diggings", "enter")
    tab.press_in("Stay here", "space")
    expect tab.count(css("dialog")) == 0
  }
}
