import test_tabs { css }
import ../helpers { numbers, open_game, play_eight_tosses }

with test_tabs

test "the assayer pays what the blanket's card promised" {
  set_time_limit(120s)
  tab = open_game()
  play_eight_tosses(tab)
  (count, purity, worth) = (
    numbers(tab, ".blanket-1 .count")[0],
    numbers(tab, ".blanket-1 .purity")[0],
    numbers(tab, ".blanket-1 .worth")[0],
  )
  expect tab.has_text(css(".blanket-1"), "Passes")
  expect tab.has_text(css(".coach"), "Blanket 1 would fetch ${worth}.")
  tab.click("Assay blanket 1")
  expect tab.texts(css(".stamp")) == ["Paid ${worth}"]
  expect tab.texts(css(".fineness")) == ["{purity}% gold by weight, against a posted 70%"]
  expect numbers(tab, "tbody td:nth-child(2)").sum() == count
  expect numbers(tab, "tbody td:nth-child(3)")[0] / 10 == worth
  expect tab.name_of(css("dialog .stars")) == "1 of 3 stars"
  expect tab.texts(css(".remark"))
    == ["That’s {worth * 100 / 1223}% of the gold that you dug. The next star takes $612."]

  // There's no second assay.
  tab.press("escape")
  expect tab.is_disabled(css(".blanket-2")) and tab.texts(css(".go")) == ["Dig a new load"]
}

test "a blanket below the posted purity is rejected, however much gold it has" {
  set_time_limit(120s)
  tab = open_game()
  play_eight_tosses(tab)
  expect numbers(tab, ".blanket-2 .worth")[0] > 500
    and not tab.has_text(css(".blanket-2"), "Passes")
  tab.click(css(".blanket-2"))
  expect tab.has_text(css(".coach"), "Blanket 2 would be rejected.")
  tab.click("Assay blanket 2")
  expect tab.texts(css(".stamp")) == ["Rejected"]
  expect tab.texts(css(".fortune")) == ["$0"]
  expect tab.texts(css("dialog footer button")) == ["Dig here again"]
  expect [numbers(tab, "tbody td:nth-child(2)").sum()] == numbers(tab, ".blanket-2 .count")
  milligrams = numbers(tab, "tbody td:nth-child(3)")
  expect numbers(tab, ".fineness strong") == [milligrams[0] * 100 / milligrams.sum()]

  tab.click("Dig here again")
  expect numbers(tab, ".blanket .count") == [550, 0, 0, 0, 0, 0] and tab.is_visible("8 tosses left")
  tab.reload()
  expect tab.texts(css(".fortune")) == ["$0"]
}

// These weigh 77.824 and 152 milligrams, which is just short of 230.
test "the certificate doesn't show a dollar's worth of gold that isn't paid for" {
  sample = [Grain { mineral: :gold, size: 16 }, Grain { mineral: :gold, size: 20 }]
  expect assay.judge(sample, 70) == :paid(22)
  expect finding_of(sample, :gold).weight == "0.229 g"
}

fn milligrams_shown(sample: [Grain], mineral: Mineral) -> Int {
  [grams, "g"] = finding_of(sample, mineral).weight.words().list() else panic("no unit")
  ((grams.to_float() else panic("no number")) * 1000.0).round().to_int_clamped()
}

test "a certificate lists whole milligrams, and its gold comes to the pay at $100 a gram" (
  sample: List<Grain>,
  mineral: Mineral,
) {
  expect 0 <= weight_of(sample, mineral) - 1000 * milligrams_shown(sample, mineral) < 1000
  if assay.judge(sample, 1) is :paid(dollars) {
    expect milligrams_shown(sample, :gold) / 10 == dollars
  }
}
