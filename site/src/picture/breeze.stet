// What shows the wind: streaks in the sky, and a tumbleweed. `run` is how far it has blown, in
// meters.
import browser
import ./frame as frames { Frame, width }
import ./shapes { Pen, line, noise }

pub fn draw(pen: Pen, frame: Frame, run: F64, speed: F64) {
  for i in 0..26 {
    head = (noise(i, 14) * 1800.0 + run * (45.0 + 40.0 * noise(i, 15))).floor_mod(width + 600.0)
    points = List.filled_by(7, step => {
      x = head - F64(step) * speed * 3.5
      (x, noise(i, 16) * frame.horizon() + 7.0 * (x / 90.0 + F64(i)).sin())
    })

    line(pen, "rgb(255 245 225 / {(speed * 0.03).to_fixed(3)})", 1.1 * frame.zoom(), points)
  }

  x = (run * 24.0).floor_mod(3.0 * width) - 100.0
  y = frame.horizon() + (18.0 - 12.0 * (run * 0.8).sin().abs()) * frame.zoom()
  shapes.placed(pen, x, y, frame.zoom(), () => draw_tumbleweed(pen, run * 1.3))
}

fn draw_tumbleweed(pen: Pen, turn: F64) {
  pen.stroke_style = "#3f2a1cb0"
  pen.line_width = 0.8
  for twig in 0..9 {
    pen.begin_path()
    pen.ellipse(0, 0, 11, 2.0 + 8.0 * noise(twig, 17), turn + F64(twig), 0, 5)
    pen.stroke()
  }
}
