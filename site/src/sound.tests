import test_tabs { css, wait }
import ./helpers { open_game }
import ./skip_ahead { skip_to_the_sale }

with test_tabs

test "sound stays off once it's turned off" {
  tab = open_game()
  tab.click("Turn sound off")
  tab.reload()
  expect tab.is_visible("Turn sound on")
}

// The claim in sound.stet checks the speaker.
test "a toss or a verdict wakes the speaker of a page that has had neither" {
  outcome = each("In the air…", "Rejected")
  tab = open_game()
  if outcome == "Rejected" { skip_to_the_sale(tab) }
  tab.click(css(".go"))
  wait(2s)
  expect tab.is_visible(outcome)
}
