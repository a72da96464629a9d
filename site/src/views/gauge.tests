import test_tabs { BrowserTab, css, wait }
import ../helpers { dig_at, numbers, open_game }

with test_tabs

// The chart's speeds in tenths of a meter a second, with six points to each second.
fn charted(tab: BrowserTab) -> List<F64> {
  points = tab.attribute(css(".gauge polyline"), "points") else ""
  points.words().list().map(point => {
    y = point.cut(',').1?.to_float() else panic("not a point")
    (50.0 - y) * 2.0
  })
}

fn reading(tab: BrowserTab) -> F64 { F64(numbers(tab, ".gauge strong")[0]) }

test "the wind that the chart promises is the wind that comes" {
  tab = open_game()
  dig_at(tab, :pass)
  wait(1s)
  promised = charted(tab)
  for second in 0..=6 {
    expect reading(tab).is_near(promised[second * 6], 0.6)
    wait(1s)
  }
}
