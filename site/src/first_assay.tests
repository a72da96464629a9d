// README.md's example, step by step. rules/diggings.tests shows that no luck can cut it short.
import test_tabs { css }
import ./helpers { advice, aim, open_game, toss, wait_for_the_landing }

with test_tabs

test "a first assay goes as README.md says" {
  set_time_limit(120s)
  tab = open_game()
  expect tab.texts(css(".ledger")) == ["550 on blankets + 0 lost = 550 grains"]
  tab.click("Toss blanket 1")
  wait_for_the_landing(tab)
  expect tab.is_visible("7 tosses left")
  aim(tab, 550, 50)
  for _ in 0..7 { toss(tab) }
  foretold = advice(tab)
  expect foretold.starts_with("That’s eight tosses.")
  tab.click(css(".go"))
  expect tab.is_visible("Certificate of Assay")
  expect foretold.ends_with(match tab.texts(css(".stamp"))[0].strip_prefix("Paid ") {
    some(pay) => "would fetch {pay}."
    none => "would be rejected."
  })
}
