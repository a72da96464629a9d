// Using a season's tools.
import test_tabs { BrowserTab, css, wait }
import ../helpers { advice, aim, aim_of, best_season, game_of, numbers, open_game, toss }
import ../rules/layouts { fines, lumpy_gold, several }
import ../season_helpers { open_season, purse }
import ../skip_ahead { dig_up, earn, open_on_day_five }

with test_tabs

// The desert's count, and then the six blankets'.
fn counts(tab: BrowserTab) -> List<Int> { numbers(tab, ".cards .count") }

fn open_on_day_two_with_the_screen() -> BrowserTab {
  tab = open_season()
  earn(tab, [1200])
  tab.click("Buy the screen")
  tab
}

test "the broom sweeps one blanket to the left, costs no toss, and stays spent after a reload" {
  tab = open_season()
  tab.click("Buy the broom")
  tab.click("Pay $100 and dig")
  toss(tab)
  was = counts(tab)
  tab.click(css(".blanket-1"))
  tab.click("Broom")
  expect advice(tab) == "The broom can’t sweep blanket 1, since there’s no blanket to its left."
  tab.click(css(".blanket-3"))
  tab.double_click("Broom")
  expect advice(tab) == "The broom swept {was[3]} grains from blanket 3 onto blanket 2."
  expect counts(tab) == [was[0], was[1], was[2] + was[3], 0, was[4], was[5], was[6]]
  expect tab.is_visible("7 tosses left") and tab.is_visible("Toss blanket 2")

  before = game_of(tab)
  tab.reload()
  tab.click("Broom")
  expect advice(tab) == "The broom works once a day, and you’ve used it."
  expect game_of(tab) == before
}

test "the screen makes a blanket pass after the eighth toss, and the assayer pays for it" {
  tab = open_on_day_two_with_the_screen()
  dig_up(tab, [lumpy_gold()])
  expect tab.texts(css(".purity")) == ["48% pure"] and counts(tab)[..2] == [586, 14]
  tab.click("Screen")
  expect tab.texts(css(".purity")) == ["76% pure"] and counts(tab)[..2] == [589, 11]
  expect advice(tab)
    == "The screen threw 3 grains from blanket 1 into the desert. Blanket 1 would fetch $152."
  tab.press("space")
  expect tab.texts(css(".stamp")) == ["Paid $152"] and purse(tab) == 452
  tab.press("escape")
  tab.press("b")
  expect advice(tab) == "You haven’t bought the broom. Blanket 1 was 76% gold, and fetched $152."
}

test "a refused screen still works, and a spent one works again only on the next day" {
  set_time_limit(120s)
  tab = open_on_day_two_with_the_screen()
  gold = fines(:gulch).filter(grain => grain.mineral == :gold)
  waste = fines(:gulch).filter(grain => grain.mineral != :gold and grain.size < 45)
  dig_up(tab, [
    waste[..299] + several(1, :pyrite, 46),
    several(1, :pyrite, 45),
    gold + several(1, :dust, 46),
  ])
  for key in ["2", "s"] { tab.press(key) }
  expect advice(tab).starts_with("No grain on blanket 2 is wider than 4.5 mm.")
  for key in ["1", "s"] { tab.press(key) }
  expect advice(tab).starts_with("The screen threw 1 grain from blanket 1 into the desert.")
  for _ in 0..2 {
    expect tab.is_visible("Assay blanket 3")
    tab.press("s")
    expect advice(tab).starts_with("The screen works once a day")
      and counts(tab)[1..4] == [299, 1, 141]
    tab.reload()
  }

  tab.click("Assay blanket 3")
  tab.click(css(".onward"))
  dig_up(tab, [fines(:pass)[..300] + several(1, :pyrite, 46), several(2, :pyrite, 46)])
  for key in ["1", "s"] { tab.press(key) }
  expect advice(tab).starts_with("The screen takes 300 grains at most, and blanket 1 has 301.")
  for key in ["2", "s"] { tab.press(key) }
  expect counts(tab)[1..3] == [301, 0]
}

test "screening out the last grain is a bust, which ends the day" {
  tab = open_on_day_five()
  dig_up(tab, [several(2, :pyrite, 46)], tosses: 3)
  tab.press("s")
  expect advice(tab)
    == "The screen threw 2 grains from blanket 1 into the desert. The desert has taken every grain."
  expect tab.is_visible("See the account")
  tab.reload()
  expect tab.is_visible("Season finished") and best_season(tab) == ["Best season $1,350"]
}

test "a tool waits for the toss to land, and its save keeps that toss's aim" {
  tab = open_on_day_five()
  tab.click("Pay $1,800 and dig")
  aim(tab, 200, 400)
  for key in ["space", "b"] { tab.press(key) }
  expect advice(tab) == "The broom has to wait until the gravel is down."
  wait(6s)
  expect advice(tab).starts_with("Real gold is small")
  aim(tab, 900, 100)
  for key in ["4", "b"] { tab.press(key) }
  tab.reload()
  expect counts(tab)[4] == 0 and aim_of(tab) == "200, 400"
}

test "the tools' keys do nothing to a single load" {
  tab = open_game()
  toss(tab)
  before = tab.screen()
  for key in ["b", "s"] { tab.press(key) }
  expect tab.screen() == before
}

fn tips(tab: BrowserTab) -> List<Text?> {
  ["Broom", "Screen"].map(tool => tab.attribute(tool, "data-tip"))
}

test "each tool's tip says what it does, until it's been used" {
  screen_tip = "Throw out the chosen blanket’s lumps (S)"
  tab = open_on_day_five()
  dig_up(tab, [[], several(2, :gold, 14)], tosses: 1)
  expect tips(tab) == ["Sweep the chosen blanket to the left (B)", screen_tip]
  tab.click("Broom")
  expect tips(tab) == ["Used today", screen_tip]
}

test "after a bust, it's too late for a tool" {
  tab = open_season()
  tab.click("Buy the broom")
  tab.click("Pay $100 and dig")
  aim(tab, 1040, 500)
  toss(tab)
  tab.press("b")
  expect advice(tab)
    == "The day is over, so it’s too late for the broom. The desert has taken every grain."
  expect purse(tab) == 250
}
