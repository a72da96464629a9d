// What the page may say at Moonlight Wash before the assay. The picture's pixels are read in
// views/stage.tests.
import test_tabs { BrowserTab, css }
import ./helpers {
  advice, aim, dig_at, marks, numbers, open_game, open_with_a_clean_toss, records, toss,
}
import ./rules/diggings { Digging }
import ./rules/grains { Grain, Mineral }
import ./rules/layouts { gold, pyrite, several }
import ./skip_ahead { dig_up, open_on_day_five, resume_load }

with test_tabs

const sorting_advice =
  "Real gold is small and lands short. The big lumps are pyrite, and so is most of what flies far."

const selling_advice = "That’s eight tosses. Choose one blanket for the assayer. Only the assay can tell what’s really gold."

// The parts of a card that go by its true gold.
const giveaways = [".passes", ".pass", ".share-pyrite", ".mark", ".desert .worth"]

fn expect_no_hint(tab: BrowserTab, advice: Str) {
  expect tab.texts(css(".coach")) == [advice]
  expect giveaways.all(part => tab.count(css(".cards {part}")) == 0)
  expect not tab.has_text(css(".cards"), "$") and not tab.has_text(css(".cards"), "pure")
  for blanket in 1..=6 {
    classes = tab.attribute(css(".blanket-{blanket}"), "class") else ""
    expect classes == "plain blanket blanket-{blanket}"
  }
}

test "by day, the cards have all that moonlight hides" {
  tab = open_game()
  open_with_a_clean_toss(tab)
  expect giveaways.all(part => tab.count(css(".cards {part}")) > 0)
  expect tab.has_text(css(".cards"), "$") and tab.has_text(css(".cards"), "pure")
  expect tab.texts(css(".passes .name")) == ["Blanket 1"]
}

// Returns whether the assayer paid for blanket 1, as happens about nine times in ten.
fn play_with_no_hint(tab: BrowserTab) -> Bool {
  aim(tab, 140, 500)
  toss(tab)
  aim(tab, 820, 50)
  for _ in 1..8 {
    expect_no_hint(tab, sorting_advice)
    tab.click(css(".blanket-5"))
    toss(tab)
  }

  for blanket in [5, 1] {
    tab.click(css(".blanket-{blanket}"))
    expect_no_hint(tab, selling_advice)
  }

  tab.click("Assay blanket 1")
  not tab.is_visible("Rejected")
}

test "by moonlight, nothing shows that a blanket would pass until it's paid for" {
  set_time_limit(5m)
  tab = open_game()
  dig_at(tab, :wash)
  for _ in 0..6 {
    if play_with_no_hint(tab) { break }
    tab.click("Dig here again")
  }

  paid = numbers(tab, ".stamp")[0]
  expect tab.texts(css("dialog footer button")) == ["Dig here again"]
  tab.click("Dig here again")
  expect records(tab) == ["", "", "", "", "Best ${paid.with_commas()}"]
}

test "moonlight hides as much of a resumed load, and the advice keeps its verdict" {
  set_time_limit(120s)
  tab = open_game()
  dig_at(tab, :wash)
  toss(tab)
  tab.reload()
  expect_no_hint(tab, sorting_advice)
  for _ in 1..8 { toss(tab) }
  tab.reload()
  expect tab.is_visible("0 tosses left") and tab.has_text(css(".cards"), "glitter")
  expect_no_hint(tab, selling_advice)

  blanket = numbers(tab, ".go")[0]
  tab.click("Assay blanket {blanket}")
  (purity, pay) = (numbers(tab, ".fineness strong")[0], numbers(tab, ".fortune")[0])
  outcome = if tab.is_visible("Rejected") { "was rejected" } else { "fetched ${pay.with_commas()}" }
  tab.press("escape")
  expect tab.texts(css(".coach")) == ["Blanket {blanket} was {purity}% gold, and {outcome}."]

  tab.reload()
  expect tab.texts(css("header dd")) == ["Moonlight Wash", "85%", "${pay.with_commas()}"]
  expect numbers(tab, ".blanket .count") == [720, 0, 0, 0, 0, 0] and tab.is_visible("8 tosses left")
}

// All that the page says as both tools are used on a pile that's mostly `mineral`.
fn said_of(mineral: Mineral) -> List<Text> {
  tab = open_on_day_five()
  dig_up(tab, [[], several(3, mineral, 24) + several(1, :dust, 46)])
  var said = List<Text>()
  for key in ["2", "s", "b", "s"] {
    tab.press(key)
    said += tab.texts(css("header, .coach, .cards, .controls, footer"))
  }

  expect_no_hint(
    tab,
    "The screen works once a day, and you’ve used it. Only the assay can tell what’s really gold.",
  )
  tab.click("Assay blanket 1")
  expect tab.is_visible("Rejected") == (mineral == :pyrite)
  tab.close()
  said
}

test "by moonlight, a season and its tools say just the same of pyrite as of gold" {
  set_time_limit(120s)
  expect said_of(:gold) == said_of(:pyrite)
}

// This toss leaves nearly all of the gold on blanket 1, and spills a little dust onto blanket 2.
test "the next blanket is offered by its gold by day, and by its place by moonlight" {
  (digging, offer) = each((Digging.flat, "Toss blanket 1"), (Digging.wash, "Toss blanket 2"))
  tab = open_game()
  dig_at(tab, digging)
  aim(tab, 240, 50)
  toss(tab)
  expect tab.texts(css(".go")) == [offer]
}

test "by moonlight, the legend doesn't call every round grain gold" {
  tab = open_game()
  dig_at(tab, :wash)
  expect tab.texts(css(".legend span")) == ["Gold or pyrite", "Dust"]
}

test "at each digging, the legend names each mineral once, beside the shape that it's drawn as" {
  tab = open_game()
  for digging in Digging.all {
    dig_at(tab, digging)
    for mineral in Mineral.all {
      look = digging.looks_like(Grain { mineral, size: 20 }).mineral
      entries = tab.texts(css(".legend span")).filter(it => it.lower_ascii().contains(mineral.name))
      expect entries.size == 1 and entries == tab.texts(css(".specimen-{look.name}"))
    }
  }
}

// This load's weight is 26.5% gold and 51.4% pyrite, and the pyrite looks 3.8 times its weight.
test "by moonlight the cards can't tell pyrite from gold, but the assayer can" {
  set_time_limit(120s)
  tab = open_game()
  dig_at(tab, :wash)
  expect tab.texts(css(".purity")) == ["90% glitter"]
  expect tab.texts(css(".worth")) == ["Averages 2.9 mm"]
  aim(tab, 240, 50)
  for _ in 0..8 {
    tab.click(css(".blanket-1"))
    toss(tab)
  }

  tab.click(css(".blanket-1"))
  tab.click("Assay blanket 1")
  expect tab.is_visible("Rejected") and 24 <= numbers(tab, ".fineness strong")[0] <= 30
}

test "moonlight hides the warning that the same piles get by day" {
  piles: List<List<Grain>> = [[], gold(4), [], pyrite(3) + several(3, :dust, 40)]
  tab = open_game()
  resume_load(tab, piles, digging: :mesa)
  expect marks(tab) == ["2 At risk"]
  expect advice(tab) == "This toss may spoil blanket 2, which would fetch $60 now."
  resume_load(tab, piles, digging: :wash)
  expect tab.is_visible("Toss blanket 4") and marks(tab).is_empty()
  expect advice(tab).starts_with("Real gold is small")
}
