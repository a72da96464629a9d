// Where a toss puts the gravel.
import test_tabs { css }
import ./helpers { aim, numbers, open_game, open_with_a_clean_toss, toss }

with test_tabs

test "a low toss moves the load to one blanket without sorting it" {
  tab = open_game()
  aim(tab, 690, 50)
  toss(tab)
  expect numbers(tab, ".blanket .count")[3] > 480
  expect tab.is_visible("Toss blanket 4") and tab.is_visible("7 tosses left")
}

test "a high toss leaves purer gravel upwind" {
  tab = open_game()
  open_with_a_clean_toss(tab)
  purities = numbers(tab, ".purity")
  expect purities == purities.sorted().reversed() and purities[0] >= 70
}

test "any blanket can be thrown again, and the ones upwind of the toss don't stir" {
  tab = open_game()
  toss(tab)
  before = numbers(tab, ".blanket .count")
  tab.click(css(".blanket-4"))
  aim(tab, 980, 50)
  toss(tab)
  after = numbers(tab, ".blanket .count")
  expect before[3] > 0 and after[3] == 0 and after[..3] == before[..3]
}

// This toss splits the load between two blankets by luck alone.
test "a grain has fresh luck in each toss" {
  tab = open_game()
  aim(tab, 310, 50)
  for _ in 0..2 {
    before = numbers(tab, ".blanket-1 .count")[0]
    tab.click(css(".blanket-1"))
    toss(tab)
    expect 25 < 100 * numbers(tab, ".blanket-1 .count")[0] / before < 75
  }
}

test "a player who throws everything away can dig again" {
  tab = open_game()
  aim(tab, 1040, 500)
  toss(tab)
  expect tab.texts(css(".ledger")) == ["0 on blankets + 550 lost = 550 grains"]
  expect tab.texts(css(".desert .worth")) == ["$1,223 in gold"]
  tab.click("Dig a new load")
  expect tab.is_visible("Toss blanket 1") and tab.value("Where to stand") == "180"
}
