// Leaving a load, and coming back to it.
import test_tabs { css, wait }
import ./helpers {
  aim, aim_of, dig_at, expect_a_fresh_load, game_of, numbers, open_game, play_eight_tosses, toss,
}

with test_tabs

test "a reload resumes the load, with the last toss's aim and the blanket that was offered" {
  tab = open_game()
  dig_at(tab, :mesa)
  aim(tab, 150, 400)
  for _ in 0..2 { toss(tab) }
  before = game_of(tab)
  aim(tab, 600, 100)
  tab.click(css(".blanket-5"))
  tab.reload()
  expect game_of(tab) == before and tab.browser_messages().is_empty()
  expect tab.texts(css("header dd"))[0] == "Miser’s Mesa" and tab.is_visible("6 tosses left")
  expect aim_of(tab) == "150, 400" and numbers(tab, ".cards .count").sum() == 680
}

test "a reload in the middle of a toss doesn't give it back, and another changes nothing" {
  tab = open_game()
  tab.click("Toss blanket 1")
  wait(1s)
  expect tab.has_text(css(".ledger"), "in the air")
  tab.reload()
  expect tab.is_visible("7 tosses left") and not tab.has_text(css(".ledger"), "in the air")
  expect numbers(tab, ".cards .count").sum() == 550
  before = game_of(tab)
  tab.reload()
  expect game_of(tab) == before
}

test "a toss that will lose every grain leaves a fresh load at the same digging" {
  tab = open_game()
  dig_at(tab, :gulch)
  aim(tab, 1040, 500)
  tab.click("Toss blanket 1")
  wait(each(1s, 6s))
  tab.reload()
  expect_a_fresh_load(tab, "Fool’s Gulch", 600)
}

test "a resumed load is assayed as its card promised, and only once" {
  set_time_limit(120s)
  blanket = each(1, 2)
  tab = open_game()
  play_eight_tosses(tab, :gulch)
  pay = if blanket == 1 { numbers(tab, ".blanket-1 .worth")[0] } else { 0 }
  tab.reload()
  expect numbers(tab, ".fortune") == [0]
  tab.click(css(".blanket-{blanket}"))
  tab.click("Assay blanket {blanket}")
  expect tab.is_visible("Rejected") == (blanket == 2)
  tab.reload()
  expect_a_fresh_load(tab, "Fool’s Gulch", 600)
  expect numbers(tab, ".fortune") == [pay]
}

test "a new load replaces the saved one before its first toss" {
  tab = open_game()
  toss(tab)
  dig_at(tab, :pass)
  aim(tab, 600, 100)
  tab.reload()
  expect_a_fresh_load(tab, "Widow’s Pass", 640)
}
