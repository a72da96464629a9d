// A saved load, season, fortune or best season that can't be used. Each leaves the others alone.
import json
import test_tabs { css }
import ./helpers { best_season, dig_at, expect_a_fresh_load, open_game, toss }
import ./season_helpers { masthead, start_season }
import ./skip_ahead { earn }

with test_tabs

type Damage = unreadable | a_grain_short | nine_tosses

fn damaged(saved: Str, damage: Damage) -> Text {
  match damage {
    :unreadable => "gold!"
    :a_grain_short => saved.cut_last(',').0 + "]}}"
    :nine_tosses => saved.replace(`"tosses_made":1`, `"tosses_made":9`)
  }
}

test "a damaged load is dropped for a fresh one at Greenhorn Flat, and the fortune is untouched" {
  damage = each(Damage.all)
  tab = open_game()
  tab.store(:local, "fortune", `{"best_pay": [["flat", 900]]}`)
  dig_at(tab, :pass)
  toss(tab)
  text = damaged(tab.stored(:local, "load") else panic("nothing was saved"), damage)
  if damage != :unreadable { expect json.parse(text) succeeds }
  tab.store(:local, "load", text)
  tab.reload()
  expect_a_fresh_load(tab, "Greenhorn Flat", 550)
  expect tab.texts(css(".fortune")) == ["$900"] and tab.stored(:local, "load") == text
}

test "a damaged season is dropped for a single load, and the fortune and best season are untouched" {
  tab = open_game()
  tab.store(:local, "fortune", `{"best_pay": [["flat", 900]]}`)
  tab.store(:local, "best_season", `{"purse": 4350}`)
  start_season(tab)
  tab.click("Buy the broom")
  earn(tab, [700])
  saved = tab.stored(:local, "load") else panic("nothing was saved")
  tab.store(:local, "load", saved.replace("700", each("5000", "gold!")))
  tab.reload()
  expect masthead(tab) == "Greenhorn Flat | 70% | $900" and tab.is_visible("8 tosses left")
  expect tab.texts(css(".controls button")) == ["Toss blanket 1"]
  expect best_season(tab) == ["Best season $4,350"]
}

test "a damaged save is an empty fortune" {
  tab = open_game()
  tab.store(:local, "fortune", each("gold!", `{"best_pay": [["flat", -5]]}`))
  tab.reload()
  expect tab.texts(css(".fortune")) == ["$0"]
}

test "a save with no stamp opens, a damaged best season counts as none, and nothing is saved" {
  (best, shown): (Text, List<Text>) =
    each((`{"purse":-5}`, []), ("gold!", []), (`{"purse":4350}`, ["Best season $4,350"]))
  saves = [
    ("load", `{"fresh":"mesa"}`),
    ("fortune", `{"best_pay":[["flat",900]]}`),
    ("best_season", best),
  ]
  tab = open_game()
  for (key, text) in saves { tab.store(:local, key, text, is_heard: false) }
  tab.reload()
  expect_a_fresh_load(tab, "Miser’s Mesa", 680)
  expect tab.texts(css(".fortune")) == ["$900"] and best_season(tab) == shown
  expect tab.stored_keys(:local).size == 3
  for (key, text) in saves { expect tab.stored(:local, key) == text }
}
