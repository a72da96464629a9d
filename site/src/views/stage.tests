import test_tabs { BrowserTab, TestColor, css, wait }
import ../helpers { action, aim, dig_at, open_stage, toss }
import ../picture/frame { Frame }

with test_tabs

fn is_golden(color: TestColor) -> Bool { color.a > 100 and color.r - color.b > 130 }

// How many of 30 points across the middle of a blanket show gold, and how many show any grain.
fn sample(tab: BrowserTab, frame: Frame, blanket: Int) -> (Int, Int) {
  var gold = 0, covered = 0
  for i in 0..30 {
    x = F64(70 + 150 * blanket + 15 + 4 * i)
    color = tab.color_at(action, x, frame.row_top() + frame.row_depth() / 2.0)
    if color.a > 100 { covered += 1 }
    if is_golden(color) { gold += 1 }
  }

  (gold, covered)
}

test "the grains are drawn on the blanket that holds them" {
  set_time_limit(120s)
  (tab, frame) = open_stage()
  expect sample(tab, frame, 1).1 > 10 and sample(tab, frame, 4).1 == 0
  aim(tab, 690, 50)
  toss(tab)
  expect sample(tab, frame, 1).1 == 0 and sample(tab, frame, 4).1 > 10
}

test "after a high toss, gold is drawn upwind and none is drawn among the dust" {
  set_time_limit(120s)
  (tab, frame) = open_stage()
  toss(tab)
  expect sample(tab, frame, 2).0 > 0
  (gold, covered) = sample(tab, frame, 5)
  expect gold == 0 and covered > 0
}

test "the prospector walks to where the toss is aimed" {
  (tab, frame) = open_stage()
  chest = frame.path() - 62.0 * frame.zoom()
  behind = 36.0 * frame.zoom()
  expect tab.color_at(action, 180.0 - behind, chest).a == 255
  aim(tab, 700, 200)
  wait(1s)
  expect tab.color_at(action, 180.0 - behind, chest).a < 100
  expect tab.color_at(action, 700.0 - behind, chest).a == 255
}

// A middling grain of gold drifts about 270 centimeters in a toss 380 high.
test "the forecast's gold is drawn where the gold would land, and follows the aim" {
  (tab, frame) = open_stage()
  expect is_golden(tab.color_at(action, 420.0, frame.row_top() - 10.0))
  aim(tab, 680, 380)
  wait(1s)
  expect tab.color_at(action, 420.0, frame.row_top() - 10.0).a < 100
  expect is_golden(tab.color_at(action, 920.0, frame.row_top() - 10.0))
}

// A toss this high leaves next to no gold on blanket 4, and plenty of pyrite.
test "by moonlight, pyrite is drawn as gold" {
  set_time_limit(120s)
  (tab, frame) = open_stage()
  dig_at(tab, :wash)
  aim(tab, 60, 500)
  toss(tab)
  expect sample(tab, frame, 4).0 >= 3
}

test "the forecast is for the blanket that's chosen" {
  (tab, frame) = open_stage()
  toss(tab)
  expect is_golden(tab.color_at(action, 400.0, frame.row_top() - 8.0))
  tab.click(css(".blanket-6"))
  wait(1s)
  expect tab.color_at(action, 400.0, frame.row_top() - 8.0).a < 100
}
