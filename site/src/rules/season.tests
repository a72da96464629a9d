fn on(day: Day, deal: Deal) -> Entry { Entry { day, deal } }

fn after_day_one(pay: Int) -> Season {
  Season.resumed([on(1, :fee), on(1, :pay(pay))]) else panic("the day was refused")
}

test "the days go through the diggings in the list's order" {
  expect [1, 2, 3, 4, 5].map(day => digging_on(day)) == [:flat, :gulch, :pass, :mesa, :wash]
  expect Digging.all.map(digging => fee_on(day_at(digging))) == [100, 400, 900, 1300, 1800]
}

test "a tool may leave just the morning's fee, and not a dollar less" {
  (pay, is_sold) = each((900, true), (899, false))
  var season = after_day_one(pay)
  expect season.enter(on(2, :tool(:screen))) == is_sold and season.owns(:screen) == is_sold
  expect season.purse == if is_sold { 400 } else { 1299 }
}

test "a purse that just meets the fee goes on, and a dollar less is broke" {
  (pay, standing) = each((900, Standing.morning(3)), (899, Standing.broke(3)))
  var season = after_day_one(0)
  expect season.enter(on(2, :fee)) and season.purse == 0
  expect season.enter(on(2, :pay(pay))) and season.standing() == standing
}

// Greenhorn Flat's load holds $1,223.
test "no season opens that the rules couldn't have reached" {
  expect after_day_one(1223).purse == 1623
  barren: List<Entry> = [on(1, :fee), on(1, :pay(0))]
  unreachable: List<List<Entry>> = [
    [on(2, :fee)],
    [on(1, :pay(10))],
    [on(1, :fee), on(1, :fee)],
    [on(1, :fee), on(2, :fee)],
    [on(1, :fee), on(2, :pay(10))],
    [on(1, :fee), on(1, :pay(1224))],
    [on(1, :fee), on(1, :pay(-1))],
    [on(1, :fee), on(1, :pay(Int.max_value()))],
    [on(1, :fee), on(1, :tool(:broom))],
    [on(1, :tool(:broom)), on(1, :tool(:broom))],
    [on(1, :tool(:screen)), on(1, :fee), on(1, :pay(1200))],
    barren + [on(1, :pay(10))],
    barren + barren,
    barren + [on(2, :tool(:broom))],
    barren + [on(2, :fee), on(2, :pay(0)), on(3, :fee), on(3, :pay(2000))],
  ]
  for entries in unreachable { expect Season.resumed(entries) is none }
}
