import test_tabs { BrowserTab, TestColor, becomes_true, css, wait }
import ../helpers { action, aim, dig_at, numbers, open_stage, toss }
import ../picture/frame { Frame }
import ../picture/gravel { resting_y }
import ../rules/dig { Dig }
import ../rules/diggings { Digging }
import ../rules/layouts { lay_out, several }
import ../skip_ahead { dig_up, open_on_day_five }

with test_tabs

fn is_golden(color: TestColor) -> Bool { color.a > 100 and color.r - color.b > 130 }

// How many of 30 points across a blanket show gold, and how many show any grain.
fn sample(tab: BrowserTab, frame: Frame, blanket: Int, depth: F64 = 0.5) -> (Int, Int) {
  var gold = 0, covered = 0
  for i in 0..30 {
    x = F64(70 + 150 * blanket + 15 + 4 * i)
    color = tab.color_at(action, x, frame.row_top() + frame.row_depth() * depth)
    if color.a > 100 { covered += 1 }
    if is_golden(color) { gold += 1 }
  }

  (gold, covered)
}

test "the grains are drawn on the blanket that holds them" {
  set_time_limit(120s)
  (tab, frame) = open_stage()
  expect sample(tab, frame, 1).1 > 10 and sample(tab, frame, 4).1 == 0
  aim(tab, 690, 50)
  toss(tab)
  expect sample(tab, frame, 1).1 == 0 and sample(tab, frame, 4).1 > 10
}

test "after a high toss, gold is drawn upwind and none is drawn among the dust" {
  set_time_limit(120s)
  (tab, frame) = open_stage()
  toss(tab)
  expect [0.4, 0.45, 0.5, 0.55, 0.6].any(depth => sample(tab, frame, 2, depth).0 > 0)
  (gold, covered) = sample(tab, frame, 5)
  expect gold == 0 and covered > 0
}

test "the prospector walks to where the toss is aimed" {
  (tab, frame) = open_stage()
  chest = frame.path() - 62.0 * frame.zoom()
  behind = 36.0 * frame.zoom()
  expect tab.color_at(action, 180.0 - behind, chest).a == 255
  aim(tab, 700, 200)
  wait(1s)
  expect tab.color_at(action, 180.0 - behind, chest).a < 100
  expect tab.color_at(action, 700.0 - behind, chest).a == 255
}

// A middling grain of gold drifts about 270 centimeters in a toss 380 high.
test "the forecast's gold is drawn where the gold would land, and follows the aim" {
  (tab, frame) = open_stage()
  expect is_golden(tab.color_at(action, 420.0, frame.row_top() - 10.0))
  aim(tab, 680, 380)
  wait(1s)
  expect tab.color_at(action, 420.0, frame.row_top() - 10.0).a < 100
  expect is_golden(tab.color_at(action, 920.0, frame.row_top() - 10.0))
}

test "the forecast follows the wind" {
  set_time_limit(120s)
  (tab, frame) = open_stage()
  dig_at(tab, :pass)
  while numbers(tab, ".gauge strong")[0] > 40 { wait(500ms) }
  expect is_golden(tab.color_at(action, 380.0, frame.row_top() - 10.0))
  while numbers(tab, ".gauge strong")[0] < 80 { wait(500ms) }
  expect tab.color_at(action, 380.0, frame.row_top() - 10.0).a < 100
}

// Nothing else on the blankets has more green in it than red.
fn is_pyrite_green(color: TestColor) -> Bool { color.a > 100 and color.g > color.r }

// The middle of each big lump in the starting heap that no later grain is drawn over. No gold is 3
// millimeters wide, so these are all pyrite.
fn lumps_of_pyrite(digging: Digging, frame: Frame) -> List<(F64, F64)> {
  ground = Dig(digging).ground_as_seen()
  points = List.filled_by(ground.size, i => (F64(ground[i].x), resting_y(frame, i)))
  var lumps = List<(F64, F64)>()
  for i, resting in ground {
    (x, y) = points[i]
    is_covered = points[i + 1..].any(other => (other.0 - x).hypot(other.1 - y) < 6.0 * frame.zoom())
    if resting.grain.mineral != :dust and resting.grain.size >= 30 and not is_covered {
      lumps.push((x, y))
    }
  }

  lumps
}

test "pyrite is drawn as itself by day, and as gold by moonlight" {
  set_time_limit(120s)
  digging = each(Digging.gulch, Digging.wash)
  (tab, frame) = open_stage()
  dig_at(tab, digging)
  wait(500ms)
  lumps = lumps_of_pyrite(digging, frame)
  expect lumps.size >= 5
  for (x, y) in lumps {
    // A glint may cover it for a moment.
    expect becomes_true(5s, () => {
      color = tab.color_at(action, x, y)
      if digging == :wash { is_golden(color) } else { is_pyrite_green(color) }
    })
  }
}

// The whole load rises in one thick clump, which no luck can thin out.
test "pyrite is seen in the air by day, and not by moonlight" {
  set_time_limit(120s)
  digging = each(Digging.gulch, Digging.wash)
  (tab, frame) = open_stage()
  dig_at(tab, digging)
  tab.click("Toss blanket 1")
  wait(750ms)
  colors = List.filled_by(
    100,
    i => tab.color_at(action, 198.0 + 2.0 * F64(i % 10), frame.y_at(320.0 + 3.0 * F64(i / 10))),
  )
  expect colors.count(color => color.a > 100) > 50
  expect colors.any(is_pyrite_green) == (digging != :wash)
}

test "the forecast is for the blanket that's chosen" {
  (tab, frame) = open_stage()
  toss(tab)
  expect is_golden(tab.color_at(action, 400.0, frame.row_top() - 8.0))
  tab.click(css(".blanket-6"))
  wait(1s)
  expect tab.color_at(action, 400.0, frame.row_top() - 8.0).a < 100
}

// The lump starts in the middle of blanket 3, at 595.
test "a grain that a tool moves is drawn where it now lies" {
  set_time_limit(120s)
  piles = [several(1, :gold, 14), [], several(1, :dust, 50)]
  lump = lay_out(:wash, piles).find(595) else panic("blanket 3 is empty")
  tab = open_on_day_five()
  tab.resize(1200, 800)
  dig_up(tab, piles)
  size = tab.bounding_box(action)
  y = resting_y(Frame.fitting(size.width, size.height), lump)
  places = [595.0, 445.0, 1160.0]
  for (keys, place) in [("3", 595.0), ("3 b", 445.0), ("2 s", 1160.0)] {
    for key in keys.words() { tab.press(key) }
    wait(500ms)
    expect places.filter(x => tab.color_at(action, x, y).a > 100) == [place]
  }
}
