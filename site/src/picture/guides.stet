// What helps the player aim: the height of the toss, and where it's likely to land.
import browser
import ../rules/flight { Aim }
import ../rules/forecast { Mound, strip_width }
import ../rules/shower { shovel_height }
import ./frame as frames { Frame }
import ./gravel { color_of }
import ./shapes { Pen, line, oval, polygon }

const chalk = "#fffaf0"
const tallest_mound = 84.0

// The mounds share a scale, so their areas compare as the minerals' weights do.
pub fn draw_forecast(pen: Pen, frame: Frame, mounds: [Mound], is_dark: Bool) {
  var heaviest = 1.0
  for mound in mounds {
    for weight in mound.weights { heaviest = max(heaviest, weight) }
  }

  for mound in mounds.reversed() {
    rises = mound.weights.map(weight => weight / heaviest * tallest_mound * frame.zoom())

    // Dust's own color wouldn't show against the sand.
    color = if mound.mineral == :dust { "#6e4029" } else { color_of(mound.mineral) }
    draw_mound(pen, color, frame.row_top() - 2.0, rises)
  }

  draw_labels(pen, frame, mounds, heaviest, is_dark)
}

// A label is left out if its mound is too low to hold it, or too near the one before.
fn draw_labels(pen: Pen, frame: Frame, mounds: [Mound], heaviest: F64, is_dark: Bool) {
  var free_from = 0.0
  for mound in mounds {
    peak = mound.weights.max() else continue
    x = middle_of(mound.weights.find(peak) else continue)
    if peak < heaviest * 0.3 or x < free_from { continue }
    label = if is_dark and mound.mineral == :gold { "Glitter" } else { mound.mineral.label }
    ink = if mound.mineral == :dust { chalk } else { "#2a1810" }
    y = frame.row_top() - (peak / heaviest * tallest_mound - 14.0) * frame.zoom()
    shapes.caption(pen, ink, 13.0 * frame.zoom(), label, x, y)
    free_from = x + 50.0 * frame.zoom()
  }
}

fn draw_mound(pen: Pen, color: Str, base: F64, rises: [F64]) {
  first = rises.find_where(rise => rise > 0.2) else return
  last = rises.find_last_where(rise => rise > 0.2) else return
  crest = List.filled_by(last - first + 1, i => (middle_of(first + i), base - rises[first + i]))
  polygon(pen, "{color}99", crest + [(middle_of(last), base), (middle_of(first), base)])
  line(pen, "#2a181066", 4.5, crest)
  line(pen, color, 2.2, crest)
}

fn middle_of(strip: Int) -> F64 { (F64(strip) + 0.5) * F64(strip_width) }

pub fn draw_handle(pen: Pen, frame: Frame, aim: Aim) {
  (x, y) = (F64(aim.stand), frame.peak_of(aim))
  pen.set_line_dash([0.1, 8.0 * frame.zoom()])
  line(pen, chalk, 2.5 * frame.zoom(), [(x, y), (x, frame.y_at(shovel_height))])
  pen.set_line_dash(List<F64>())
  shapes.placed(pen, x, y, frame.zoom(), () => {
    oval(pen, "{chalk}30", 0.0, 0.0, 21.0, 21.0)
    oval(pen, chalk, 0.0, 0.0, 6.0, 6.0)
    for _ in 0..4 {
      polygon(pen, chalk, [(11.0, -4.0), (17.0, 0.0), (11.0, 4.0)])
      pen.rotate(90.0.to_radians())
    }
  })
}
