import test_tabs { BrowserTab, css }
import ../helpers { aim, numbers, open_game, open_with_a_clean_toss, play_eight_tosses, toss }
import ../rules/grains { Grain }
import ../rules/round { Assay }

with test_tabs

test "the advice names the best blanket once there is one" {
  tab = open_game()
  expect tab.has_text(css(".coach"), "drag in the sky")

  // On any other blanket, a nugget that fell short would make a pure blanket of its own.
  aim(tab, 240, 50)
  toss(tab)
  expect not tab.is_visible("Passes") and tab.has_text(css(".coach"), "No blanket is 70% pure yet.")
  open_with_a_clean_toss(tab)
  expect tab.has_text(
    css(".coach"),
    "Blanket 1 would fetch ${numbers(tab, ".blanket-1 .worth")[0]}.",
  )
}

fn throw_away(tab: BrowserTab, blanket: Int) {
  tab.click(css(".blanket-{blanket}"))
  aim(tab, 1040, 500)
  toss(tab)
}

test "the advice asks for another blanket just while there is one, and then says how to keep the last" {
  set_time_limit(120s)
  tab = open_game()
  open_with_a_clean_toss(tab)
  for blanket in 2..=6 {
    throw_away(tab, blanket)
    has_another = tab.count(css(".blanket:enabled")) > 1
    expect tab.has_text(css(".coach"), "Toss another") == has_another
    expect tab.has_text(css(".coach"), "toss it as low as you can") != has_another
  }

  expect numbers(tab, ".blanket .count")[1..].sum() == 0 and tab.is_visible("2 tosses left")
}

// The gold is 19 parts in 24 of the weight, though it's only half of the count.
test "a verdict gives the blanket, its purity by weight and its pay" {
  sample = [Grain { mineral: :gold, size: 20 }, Grain { mineral: :pyrite, size: 20 }]
  expect verdict_of(Report { assay: Assay { blanket: 1, verdict: :paid(2406) }, sample })
    == "Blanket 1 was 79% gold, and fetched $2,406."
  expect verdict_of(Report { assay: Assay { blanket: 3, verdict: :rejected }, sample })
    == "Blanket 3 was 79% gold, and was rejected."
}

test "the advice gives the certificate's figures until the next load" {
  set_time_limit(120s)
  blanket = each(1, 2)
  tab = open_game()
  play_eight_tosses(tab)
  tab.click(css(".blanket-{blanket}"))
  tab.click("Assay blanket {blanket}")
  purity = numbers(tab, ".fineness strong")[0]
  outcome = if blanket == 1 { "fetched ${numbers(tab, ".stamp")[0]}" } else { "was rejected" }
  tab.press("escape")

  // Trying to choose another blanket mustn't change it.
  tab.press("5")
  expect tab.texts(css(".coach")) == ["Blanket {blanket} was {purity}% gold, and {outcome}."]
  tab.click("Dig a new load")
  expect tab.has_text(css(".coach"), "drag in the sky")
}
