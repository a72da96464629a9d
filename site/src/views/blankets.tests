// The cards and the ledger.
import test_tabs { css, wait }
import ../helpers { aim, check_the_counts, dig_at, numbers, open_game, toss }
import ../rules/diggings { Digging }

with test_tabs

// Greenhorn Flat's load has 12.23 grams of gold, 37.61 of pyrite and 25.82 of dust.
test "the whole load starts on the first blanket" {
  tab = open_game()
  expect numbers(tab, ".blanket .count") == [550, 0, 0, 0, 0, 0]
  expect tab.texts(css(".purity")) == ["16% pure"]
  expect tab.texts(css(".worth")) == ["$0 in gold", "$1,223 in gold"]
  expect tab.texts(css(".ledger")) == ["550 on blankets + 0 lost = 550 grains"]
  expect tab.is_visible("8 tosses left") and tab.is_disabled(css(".blanket-2"))
}

test "a card's bar shows each mineral's share of the weight, and the posted purity" {
  tab = open_game()
  bar = tab.bounding_box(css(".makeup"))
  for (mineral, share) in [("gold", 0.162), ("pyrite", 0.497), ("dust", 0.341)] {
    expect (tab.bounding_box(css(".share-{mineral}")).width / bar.width).is_near(share, 0.002)
  }

  expect ((tab.bounding_box(css(".mark")).x - bar.x) / bar.width).is_near(0.7, 0.002)
}

test "the counts add up to the load at every moment of a toss" {
  tab = open_game()
  aim(tab, 500, 500)
  tab.click("Toss blanket 1")
  for _ in 0..20 {
    wait(250ms)
    _ = check_the_counts(tab, 550)
  }

  // Each of the seven places rounds its gold down to a whole dollar.
  expect 1223 - 7 < numbers(tab, ".worth").sum() <= 1223
  expect numbers(tab, ".desert .count")[0] > 100
}

test "at each digging, the counts add up while part of the load is tossed again" {
  set_time_limit(120s)
  (digging, load) = each(
    (Digging.flat, 550),
    (Digging.gulch, 600),
    (Digging.pass, 640),
    (Digging.mesa, 680),
    (Digging.wash, 720),
  )
  tab = open_game()
  dig_at(tab, digging)
  aim(tab, 400, 380)
  toss(tab)
  thrown = numbers(tab, ".blanket-4 .count")[0]
  tab.click(css(".blanket-4"))
  aim(tab, 800, 300)
  tab.click("Toss blanket 4")
  var in_the_air: List<Int> = [check_the_counts(tab, load)]
  while tab.is_visible("In the air…") {
    wait(250ms)
    in_the_air.push(check_the_counts(tab, load))
  }

  expect in_the_air[0] == thrown and in_the_air.last() == 0
  expect in_the_air == in_the_air.sorted().reversed()
    and in_the_air.any(count => 0 < count < thrown)
}
