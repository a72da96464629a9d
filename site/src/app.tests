import test_tabs { css, wait }
import ./helpers { aim, check_the_counts, dig_at, numbers, open_game, open_with_a_clean_toss, toss }
import ./rules/diggings { Digging }
import ./skip_ahead { open_on_day_five }

with test_tabs

// Greenhorn Flat's load has 12.23 grams of gold, 37.61 of pyrite and 25.82 of dust.
test "the whole load starts on the first blanket" {
  tab = open_game()
  expect numbers(tab, ".blanket .count") == [550, 0, 0, 0, 0, 0]
  expect tab.texts(css(".purity")) == ["16% pure"]
  expect tab.texts(css(".worth")) == ["$0 in gold", "$1,223 in gold"]
  expect tab.texts(css(".ledger")) == ["550 on blankets + 0 lost = 550 grains"]
  expect tab.is_visible("8 tosses left") and tab.is_disabled(css(".blanket-2"))
}

test "a card's bar shows each mineral's share of the weight, and the posted purity" {
  tab = open_game()
  bar = tab.bounding_box(css(".makeup"))
  for (mineral, share) in [("gold", 0.162), ("pyrite", 0.497), ("dust", 0.341)] {
    expect (tab.bounding_box(css(".share-{mineral}")).width / bar.width).is_near(share, 0.002)
  }

  expect ((tab.bounding_box(css(".mark")).x - bar.x) / bar.width).is_near(0.7, 0.002)
}

test "a low toss moves the load to one blanket without sorting it" {
  tab = open_game()
  aim(tab, 690, 50)
  toss(tab)
  expect numbers(tab, ".blanket .count")[3] > 480
  expect tab.is_visible("Toss blanket 4") and tab.is_visible("7 tosses left")
}

test "a high toss leaves purer gravel upwind" {
  tab = open_game()
  open_with_a_clean_toss(tab)
  purities = numbers(tab, ".purity")
  expect purities == purities.sorted().reversed() and purities[0] >= 70
}

test "the counts add up to the load at every moment of a toss" {
  tab = open_game()
  aim(tab, 500, 500)
  tab.click("Toss blanket 1")
  for _ in 0..20 {
    wait(250ms)
    _ = check_the_counts(tab, 550)
  }

  // Each of the seven places rounds its gold down to a whole dollar.
  expect 1223 - 7 < numbers(tab, ".worth").sum() <= 1223
  expect numbers(tab, ".desert .count")[0] > 100
}

test "at each digging, the counts add up while part of the load is tossed again" {
  set_time_limit(120s)
  (digging, load) = each(
    (Digging.flat, 550),
    (Digging.gulch, 600),
    (Digging.pass, 640),
    (Digging.mesa, 680),
    (Digging.wash, 720),
  )
  tab = open_game()
  dig_at(tab, digging)
  aim(tab, 400, 380)
  toss(tab)
  thrown = numbers(tab, ".blanket-4 .count")[0]
  tab.click(css(".blanket-4"))
  aim(tab, 800, 300)
  tab.click("Toss blanket 4")
  var in_the_air: List<Int> = [check_the_counts(tab, load)]
  while tab.is_visible("In the air…") {
    wait(250ms)
    in_the_air.push(check_the_counts(tab, load))
  }

  expect in_the_air[0] == thrown and in_the_air.last() == 0
  expect in_the_air == in_the_air.sorted().reversed()
    and in_the_air.any(count => 0 < count < thrown)
}

test "pressing twice spends one toss" {
  tab = open_game()
  tab.double_click("Toss blanket 1")
  wait(5s)
  expect tab.is_visible("7 tosses left")
}

test "any blanket can be thrown again, and the ones upwind of the toss don't stir" {
  tab = open_game()
  toss(tab)
  before = numbers(tab, ".blanket .count")
  tab.click(css(".blanket-4"))
  aim(tab, 980, 50)
  toss(tab)
  after = numbers(tab, ".blanket .count")
  expect before[3] > 0 and after[3] == 0 and after[..3] == before[..3]
}

// This toss splits the load between two blankets by luck alone.
test "a grain has fresh luck in each toss" {
  tab = open_game()
  aim(tab, 310, 50)
  for _ in 0..2 {
    before = numbers(tab, ".blanket-1 .count")[0]
    tab.click(css(".blanket-1"))
    toss(tab)
    expect 25 < 100 * numbers(tab, ".blanket-1 .count")[0] / before < 75
  }
}

test "the game's keys do nothing while the help is open" {
  tab = open_game()
  tab.click("How to play")
  expect tab.has_text(css("dialog"), "$100 a gram")
  tab.press("space")
  tab.click("Back to the shovel")
  expect tab.count(css("dialog")) == 0 and tab.is_visible("8 tosses left")
}

test "the help explains the season and its tools" {
  tab = open_game()
  tab.click("How to play")
  for words in ["a purse of $500", "from $100 to $1,800", "Broom, $150.", "Screen, $900."] {
    expect tab.has_text(css("dialog"), words)
  }
}

test "the help explains the warning" {
  tab = open_game()
  tab.click("How to play")
  expect tab.has_text(css("dialog"), "“At risk”") and tab.has_text(css("dialog"), "only a guess")
}

test "sound stays off once it's turned off" {
  tab = open_game()
  tab.click("Turn sound off")
  tab.reload()
  expect tab.is_visible("Turn sound on")
}

test "random clicks and keys break nothing" {
  set_time_limit(120s)
  open_game().run_random_steps(40)
}

test "random clicks and keys break nothing in a season" {
  set_time_limit(120s)
  open_on_day_five().run_random_steps(40)
}
