import test_tabs { BrowserTab, css }
import ../helpers { aim, numbers, open_game, open_with_a_clean_toss, toss }

with test_tabs

test "the advice names the best blanket once there is one" {
  tab = open_game()
  expect tab.has_text(css(".coach"), "drag in the sky")

  // On any other blanket, a nugget that fell short would make a pure blanket of its own.
  aim(tab, 240, 50)
  toss(tab)
  expect not tab.is_visible("Passes") and tab.has_text(css(".coach"), "No blanket is 70% pure yet.")
  open_with_a_clean_toss(tab)
  expect tab.has_text(
    css(".coach"),
    "Blanket 1 would fetch ${numbers(tab, ".blanket-1 .worth")[0]}.",
  )
}

fn throw_away(tab: BrowserTab, blanket: Int) {
  tab.click(css(".blanket-{blanket}"))
  aim(tab, 1040, 500)
  toss(tab)
}

test "the advice asks for another blanket just while there is one, and then says how to keep the last" {
  set_time_limit(120s)
  tab = open_game()
  open_with_a_clean_toss(tab)
  for blanket in 2..=6 {
    throw_away(tab, blanket)
    has_another = tab.count(css(".blanket:enabled")) > 1
    expect tab.has_text(css(".coach"), "Toss another") == has_another
    expect tab.has_text(css(".coach"), "toss it as low as you can") != has_another
  }

  expect numbers(tab, ".blanket .count")[1..].sum() == 0 and tab.is_visible("2 tosses left")
}
