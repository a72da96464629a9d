import test_tabs { css }
import ../helpers { dig_at, numbers, open_game }

with test_tabs

test "each digging shows its own terms and record" {
  tab = open_game()
  tab.store(:local, "fortune", `{"best_pay": [["flat", 857], ["wash", 1759]]}`)
  tab.click("Diggings")
  expect tab.texts(css(".fortune")) == ["$2,616"]
  expect tab.texts(css(".digging-wash .terms")) == ["$3,518 in a load · 85% purity posted"]
  ratings = ["flat", "pass", "wash"].map(name => tab.name_of(css(".digging-{name} .stars")))
  expect ratings == ["3 of 3 stars", "0 of 3 stars", "2 of 3 stars"]
}

test "each digging starts with its own load and posted purity" {
  tab = open_game()
  for (digging, title, posted, count) in [
    (Digging.gulch, "Fool’s Gulch", "75%", 600),
    (Digging.pass, "Widow’s Pass", "80%", 640),
    (Digging.mesa, "Miser’s Mesa", "92%", 680),
    (Digging.wash, "Moonlight Wash", "85%", 720),
    (Digging.flat, "Greenhorn Flat", "70%", 550),
  ] {
    dig_at(tab, digging)
    expect tab.texts(css("header dd")) == [title, posted, "$0"]
    expect numbers(tab, ".blanket .count") == [count, 0, 0, 0, 0, 0]
  }
}

test "moving on in the middle of a toss warns, and then starts clean" {
  tab = open_game()
  tab.click("Toss blanket 1")
  tab.click("Diggings")
  expect tab.is_visible("Starting a load or a season gives up the load that you’re sorting.")
  tab.click(css(".digging-gulch"))
  expect tab.texts(css(".ledger")) == ["600 on blankets + 0 lost = 600 grains"]
  expect tab.is_visible("8 tosses left") and tab.is_visible("Toss blanket 1")
}
