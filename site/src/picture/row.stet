// The row of woven blankets.
import browser
import ../rules/field { Blanket, blankets }
import ./frame as frames { Frame }
import ./shapes { Pen, box, caption, line, polygon }

// The cloth is dark, so that the grains stand out. The trims match views/blankets.css.
const cloths = ["#501b19", "#123c3c", "#1d2450", "#431c3a", "#1e3a1e", "#422512"]
const trims = ["#b8493c", "#2f9490", "#5667c0", "#a24f8c", "#569150", "#b06a33"]
const wool = "#f0dfbd"
const width = F64(field.blanket_width)

pub fn draw(pen: Pen, frame: Frame) {
  box(
    pen,
    "#0004",
    F64(field.row_start) + 4.0,
    frame.row_top() + 5.0,
    F64(field.row_end - field.row_start),
    frame.row_depth(),
  )
  for blanket in blankets {
    shapes.placed(
      pen,
      F64(field.left_edge(blanket)),
      frame.row_top(),
      1.0,
      () => draw_blanket(pen, frame, blanket),
    )
  }
}

fn draw_blanket(pen: Pen, frame: Frame, blanket: Blanket) {
  (depth, band) = (frame.row_depth(), 7.0 * frame.zoom())
  trim = trims[blanket - 1]
  box(pen, cloths[blanket - 1], 0.0, 0.0, width, depth)
  for reach in [0.46, 0.3, 0.14] {
    draw_diamond(pen, "{trim}22", width / 2.0, depth / 2.0, width * reach, depth * reach * 0.8)
  }

  for top in [0.0, depth - band] {
    box(pen, trim, 0.0, top, width, band)
    for i in 0..10 {
      draw_diamond(pen, wool, 7.5 + 15.0 * F64(i), top + band / 2.0, 4.5, band * 0.36)
    }
  }

  for i in 0..30 {
    x = 2.5 + 5.0 * F64(i)
    line(pen, trim, 1.4, [(x, depth), (x + 4.0 * shapes.noise(i, blanket), depth + band)])
  }

  draw_number(pen, frame, blanket, width / 2.0, depth, cloths[blanket - 1], wool)
}

fn draw_number(pen: Pen, frame: Frame, blanket: Blanket, x: F64, y: F64, disc: Str, ink: Str) {
  shapes.placed(pen, x, y, frame.zoom(), () => {
    shapes.oval(pen, disc, 0.0, 3.0, 11.0, 11.0)
    caption(pen, ink, 14.0, "{blanket}", 0.0, 4.0)
  })
}

fn draw_diamond(pen: Pen, color: Str, x: F64, y: F64, across: F64, down: F64) {
  polygon(pen, color, [(x - across, y), (x, y - down), (x + across, y), (x, y + down)])
}

pub fn outline(pen: Pen, frame: Frame, blanket: Blanket) {
  (left, top, depth) = (F64(field.left_edge(blanket)), frame.row_top(), frame.row_depth())
  pen.stroke_style = wool
  pen.line_width = 2.5 * frame.zoom()
  pen.stroke_rect(left, top, width, depth)
  draw_number(pen, frame, blanket, left + width / 2.0, top + depth, wool, cloths[blanket - 1])
}
