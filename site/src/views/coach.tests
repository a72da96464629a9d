import test_tabs { css }
import ../helpers { aim, numbers, open_game, open_with_a_clean_toss, toss }

with test_tabs

test "the advice names the best blanket once there is one" {
  tab = open_game()
  expect tab.has_text(css(".coach"), "drag in the sky")

  // On any other blanket, a nugget that fell short would make a pure blanket of its own.
  aim(tab, 240, 50)
  toss(tab)
  expect not tab.is_visible("Passes") and tab.has_text(css(".coach"), "No blanket is 70% pure yet.")
  open_with_a_clean_toss(tab)
  expect tab.has_text(
    css(".coach"),
    "Blanket 1 would fetch ${numbers(tab, ".blanket-1 .worth")[0]}.",
  )
}
