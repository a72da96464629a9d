// Each scene at each size of screen. These all use a mouse.
import test_tabs { BoundingBox, BrowserTab, css, wait }
import ./helpers { advice, aim, dig_at, open_game, play_eight_tosses, toss }
import ./rules/diggings { Digging }
import ./rules/layouts { fines, gold_worth, pile_for }
import ./season_helpers { open_season }
import ./skip_ahead { dig_up, earn, open_on_day_five }

with test_tabs

// Phones held either way, and tablets.
const screens: List<(Int, Int)> = [
  (340, 560), (360, 640), (375, 667), (412, 781), (390, 844), (667, 375), (740, 360), (844, 390),
  (932, 430), (768, 1024), (1024, 600),
]

test "nothing spills out, from a phone to a desktop" {
  set_time_limit(120s)
  tab = open_game()
  dig_at(tab, each(Digging.mesa, Digging.wash))
  toss(tab)
  for width in [340, 740, 920, 1190, 1600] {
    tab.resize(width, 800)
    expect not tab.overflows_horizontally(css("html"))
      and not tab.overflows_horizontally(css(".blanket"))
  }
}

const top_parts: List<Text> = ["h1", "header dl", ".top-buttons", ".coach"]

const camp_parts: List<Text> =
  top_parts + [".stage", ".blanket", ".desert", ".tosses", "input", ".go", ".ledger", ".legend"]

// The parts of the page that can't be seen whole without scrolling, or that lie over another.
fn misplaced(tab: BrowserTab, parts: [Text], width: Int, height: Int) -> List<Text> {
  var boxes = List<(Text, BoundingBox)>()
  for part in parts {
    for box in tab.bounding_boxes(css(part)) { boxes.push((part, box)) }
  }

  boxes
    .filter(((_, box)) => {
      is_on_screen = box.x >= 0.0
        and box.y >= 0.0
        and box.x + box.width <= F64(width)
        and box.y + box.height <= F64(height)
      not is_on_screen or boxes.count(((_, other)) => other.overlaps(box)) > 1
    })
    .map(((part, _)) => part)
}

test "the whole game is in view on a phone held either way, and holds still during a toss" {
  set_time_limit(120s)
  digging = each(Digging.mesa, Digging.wash)
  tab = open_game()
  for (width, height) in screens {
    tab.resize(width, height)
    dig_at(tab, digging)
    expect_a_steady_fit(tab, camp_parts, width, height)
  }
}

fn expect_a_steady_fit(tab: BrowserTab, parts: [Text], width: Int, height: Int) {
  expect (width, height, misplaced(tab, parts, width, height)) == (width, height, [])
  expect not tab.overflows_horizontally(css("html, .blanket, .tosses, .controls button"))
  (stage, button) = (tab.bounding_box(css(".stage")), tab.bounding_box(css(".go")))
  expect stage.height >= 0.28 * F64(height) and button.height >= 44.0
  tab.click(css(".go"))
  expect tab.bounding_box(css(".stage")) == stage and tab.bounding_box(css(".go")) == button
}

test "a season's camp, with both tools, fits the same screens" {
  set_time_limit(5m)
  for (width, height) in screens {
    tab = open_on_day_five()
    tab.resize(width, height)
    tab.click(css(".pay"))
    expect_a_steady_fit(tab, camp_parts + [".tools button"], width, height)
    tab.close()
  }
}

test "the longest warning fits the same screens, and moves nothing as it comes" {
  set_time_limit(5m)
  tab = open_season()
  tab.click("Buy the broom")
  dig_up(tab, [fines(:flat).filter(it => it.mineral != :gold), gold_worth(:flat, 1000)], tosses: 1)
  for key in ["1", "b"] { tab.press(key) }
  for (width, height) in screens {
    tab.resize(width, height)
    aim(tab, 835, 50)
    (boxes, badge) =
      (tab.bounding_boxes(css(camp_parts.join(", "))), tab.bounding_box(css(".pass")))
    aim(tab, 385, 50)
    expect advice(tab).starts_with("The broom can’t") and advice(tab).ends_with("$1,000 now.")
    expect (width, height, misplaced(tab, camp_parts, width, height)) == (width, height, [])
    expect tab.bounding_boxes(css(camp_parts.join(", "))) == boxes
    expect not tab.overflows_horizontally(css("html, .coach, .blanket"))
    risk = tab.bounding_box(css(".risk"))
    expect risk.y == badge.y and risk.height == badge.height
    expect risk.x >= tab.bounding_box(css(".blanket-2")).x
  }
}

fn stages_on_each_screen(tab: BrowserTab, parts: [Text]) -> List<BoundingBox> {
  screens.map(((width, height)) => {
    tab.resize(width, height)
    expect (width, height, misplaced(tab, parts, width, height)) == (width, height, [])
    expect not tab.overflows_horizontally(css("html, header"))
    tab.bounding_box(css(".stage"))
  })
}

test "the notice of a failed save fits the same screens, and doesn't move the picture" {
  set_time_limit(5m)
  tab = open_on_day_five()
  tab.set_storage_full(true)
  tab.click(css(".pay"))
  with_notice = stages_on_each_screen(tab, camp_parts + [".tools button", ".unsaved"])
  tab.set_storage_full(false)
  toss(tab)
  expect stages_on_each_screen(tab, camp_parts) == with_notice
}

test "the store fits with that notice too" {
  set_time_limit(120s)
  tab = open_season()
  tab.set_storage_full(true)
  tab.click("Buy the broom")
  expect_the_board_to_fit(tab, top_parts + [".unsaved"])
}

fn expect_the_board_to_fit(tab: BrowserTab, parts: [Text]) {
  for (width, height) in screens {
    tab.resize(width, height)
    expect (width, height, misplaced(tab, parts + ["#board"], width, height)) == (width, height, [])
    expect not tab.overflows_horizontally(css("html, #board, #board div"))
  }
}

test "the store and the longest account fit the same screens" {
  set_time_limit(5m)
  tab = open_season()
  expect_the_board_to_fit(tab, top_parts)
  earn(tab, [1200])
  for tool in ["screen", "broom"] { tab.click("Buy the {tool}") }
  earn(tab, [1500, 2000, 2500, 3000])
  expect_the_board_to_fit(tab, top_parts)
}

fn shows_its_stamp(tab: BrowserTab) -> Bool {
  (paper, stamp) = (tab.bounding_box(css("dialog")), tab.bounding_box(css(".stamp")))
  paper.y <= stamp.y and stamp.y + stamp.height <= paper.y + paper.height
}

test "either verdict is in view without scrolling, on each screen" {
  set_time_limit(120s)
  (blanket, verdict) = each((1, "Paid"), (2, "Rejected"))
  tab = open_game()
  play_eight_tosses(tab)
  tab.click(css(".blanket-{blanket}"))
  tab.click("Assay blanket {blanket}")
  wait(2s)
  expect tab.has_text(css(".stamp"), verdict)
  for (width, height) in screens {
    tab.resize(width, height)
    expect (width, height, shows_its_stamp(tab)) == (width, height, true)
  }
}

test "either verdict of a season's day is in view too" {
  set_time_limit(120s)
  tab = open_season()
  (pay, is_storage_full) = each((500, false), (0, false), (500, true))
  dig_up(tab, [pile_for(:flat, pay)])
  tab.set_storage_full(is_storage_full)
  tab.click("Assay blanket 1")
  wait(2s)
  for (width, height) in screens {
    tab.resize(width, height)
    expect (width, height, shows_its_stamp(tab)) == (width, height, true)
  }
}
