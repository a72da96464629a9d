import test_tabs { css }
import ../helpers { open_game }

with test_tabs

test "the game's keys do nothing while the help is open" {
  tab = open_game()
  tab.click("How to play")
  expect tab.has_text(css("dialog"), "$100 a gram")
  tab.press("space")
  tab.click("Back to the shovel")
  expect tab.count(css("dialog")) == 0 and tab.is_visible("8 tosses left")
}

test "the help explains the season and its tools" {
  tab = open_game()
  tab.click("How to play")
  for words in ["a purse of $500", "from $100 to $1,800", "Broom, $150.", "Screen, $900."] {
    expect tab.has_text(css("dialog"), words)
  }
}

test "the help explains the warning" {
  tab = open_game()
  tab.click("How to play")
  expect tab.has_text(css("dialog"), "“At risk”") and tab.has_text(css("dialog"), "only a guess")
}
