import test_tabs { css, wait }
import ../helpers { advice, aim_of, dig_at, numbers }
import ../season_helpers { masthead, open_season, purse, throw_it_all_away }
import ../skip_ahead { earn, sell_for }

with test_tabs

test "the store sells a tool once, keeps back the fee, and no reload undoes a payment" {
  tab = open_season()
  expect masthead(tab) == "Greenhorn Flat | 70% | 1 of 5 | $500"
  expect tab.texts(css(".store strong")) == ["Broom · $150", "Screen · $900"]
  expect numbers(tab, ".fees dd") == [100, 400, 900, 1300, 1800]
  tab.click("Buy the screen")
  expect advice(tab)
    == "The screen costs $900, and today’s fee is $100. Your purse won’t cover both."
  tab.click("Buy the broom")
  expect purse(tab) == 350 and advice(tab) == "The broom is yours for the season."
  tab.reload()
  tab.click("Broom owned")
  expect advice(tab) == "You already own the broom."
  expect masthead(tab) == "Greenhorn Flat | 70% | 1 of 5 | $350"
  tab.click("Pay $100 and dig")
  tab.reload()
  expect purse(tab) == 250 and tab.is_visible("8 tosses left")
  expect numbers(tab, ".blanket .count") == [550, 0, 0, 0, 0, 0]
}

test "a sale or a rejection ends the day, and the only way on is to the next morning" {
  set_time_limit(120s)
  (pay, way_on) = (each(900, 0), each("certificate", "big button", "reload"))
  tab = open_season()
  sell_for(tab, pay)
  held = "${(400 + pay).with_commas()}"
  expect masthead(tab) == "Greenhorn Flat | 70% | 1 of 5 | {held}"
  expect tab.texts(css(".takings")) == ["Day 1 ends with {held} in your purse."]
  expect tab.texts(css("dialog footer button")) == ["On to day 2"]
  match way_on {
    "certificate" => tab.click(css(".onward"))
    "big button" => {
      tab.press("escape")
      tab.click("On to day 2")
    }
    else => tab.reload()
  }

  expect masthead(tab) == "Fool’s Gulch | 75% | 2 of 5 | {held}"
  expect tab.texts(css(".today")) == ["Day 2: Fool’s Gulch, 75% purity posted"]
  expect numbers(tab, ".fees dd") == [400, 900, 1300, 1800]
}

test "after a bust, Space goes as far as the store, and the next load has the opening aim" {
  tab = open_season()
  tab.click("Pay $100 and dig")
  throw_it_all_away(tab)
  wait(6s)
  for _ in 0..3 { tab.press("space") }
  expect purse(tab) == 400
  tab.press_in("Pay $400 and dig", "space")
  expect aim_of(tab) == "180, 380" and tab.is_visible("8 tosses left") and purse(tab) == 0
  tab.press("space")
  expect tab.is_visible("7 tosses left")
}

test "the list warns that a season would be given up, and a single load then replaces it" {
  tab = open_season()
  tab.click("Buy the broom")
  earn(tab, [900])
  tab.click("Diggings")
  expect tab.texts(css("dialog .warning"))
    == ["Starting a load or a season gives up the season that’s under way."]
  tab.click("Stay here")
  expect masthead(tab) == "Fool’s Gulch | 75% | 2 of 5 | $1,150" and tab.is_visible("The store")
  dig_at(tab, :pass)
  tab.reload()
  expect masthead(tab) == "Widow’s Pass | 80% | $0" and tab.is_visible("Your fortune")
  expect tab.is_visible("8 tosses left")
    and tab.texts(css(".controls button")) == ["Toss blanket 1"]
}

test "the store says what each tool does" {
  expect open_season().texts(css(".store li p")) == [
    "Sweeps all of a blanket onto the one to its left. It can’t sweep blanket 1. Once a day.",
    "Throws every grain wider than 4.5 mm into the desert, from a blanket of 300 grains at most. Once a day.",
  ]
}
