import test_tabs { BrowserTab, css, wait }
import ../helpers { dig_at, numbers, open_game, toss }

with test_tabs

// The chart's speeds in tenths of a meter a second, with six points to each second.
fn charted(tab: BrowserTab) -> List<F64> {
  points = tab.attribute(css(".gauge polyline"), "points") else ""
  points.words().list().map(point => {
    y = point.cut(',').1?.to_float() else panic("not a point")
    (50.0 - y) * 2.0
  })
}

fn reading(tab: BrowserTab) -> F64 { F64(numbers(tab, ".gauge strong")[0]) }

test "the wind that the chart promises is the wind that comes" {
  tab = open_game()
  dig_at(tab, :pass)
  wait(1s)
  promised = charted(tab)
  for second in 0..=6 {
    expect reading(tab).is_near(promised[second * 6], 0.6)
    wait(1s)
  }
}

// Where the load lies on average, in blankets, with the desert downwind counted as a seventh.
fn mean_blanket(tab: BrowserTab) -> F64 {
  counts = numbers(tab, ".blanket .count") + numbers(tab, ".desert .count")
  F64(List.filled_by(7, i => (i + 1) * counts[i]).sum()) / F64(counts.sum())
}

fn toss_when(tab: BrowserTab, trend: Str) -> F64 {
  dig_at(tab, :pass)
  while not (reading(tab).is_near(60.0, 1.0) and tab.has_text(css(".trend"), trend)) { wait(250ms) }
  toss(tab)
  mean_blanket(tab)
}

test "from the same reading, a rising wind carries a toss farther than a falling one" {
  set_time_limit(120s)
  tab = open_game()
  expect toss_when(tab, "rising") > toss_when(tab, "falling") + 0.3
}
