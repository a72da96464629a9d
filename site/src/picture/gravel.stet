// The grains, on the ground and in the air. Gold is round, pyrite is square and dust is jagged, so
// they can be told apart without their colors.
import browser
import ../rules/grains { Grain, Mineral }
import ../rules/shower { Arc, Point }
import ./frame as frames { Frame }
import ./shapes { Pen, noise, oval, polygon }

// These match style.css.
pub table color_of(mineral: Mineral) -> Str {
  :gold   => "#ffc933"
  :pyrite => "#a9b584"
  :dust   => "#b9805f"
}

// The rules only say how far along the row a grain lies. How far back is up to the picture.
pub fn resting_y(frame: Frame, index: Int) -> F64 {
  frame.row_top() + frame.row_depth() * (0.08 + 0.42 * (noise(index, 1) + noise(index, 2)))
}

pub fn draw_resting(pen: Pen, frame: Frame, index: Int, grain: Grain, x: F64, time: F64) {
  y = resting_y(frame, index)
  draw_grain(pen, frame, index, grain, x, y, 0.0)
  if grain.mineral != :dust { draw_glint(pen, frame, x, y, time * 0.12 + noise(index, 4)) }
}

pub fn draw_flying(pen: Pen, frame: Frame, grain: Grain, arc: Arc, seconds: F64) {
  point = arc.point_at(seconds) else return
  (x, y) = project(frame, arc, point, seconds)
  if arc.point_at(seconds - 0.07) is some(earlier) {
    tail = project(frame, arc, earlier, seconds - 0.07)
    shapes.line(pen, "{color_of(grain.mineral)}55", radius_of(frame, grain), [tail, (x, y)])
  }

  if grain.mineral == :dust and arc.index % 3 == 0 {
    haze = frame.zoom() * min(16.0 * seconds, 70.0 * (arc.lands_at - seconds))
    oval(pen, "#e6c19c09", x, y, haze, haze * 0.7)
  }

  draw_grain(pen, frame, arc.index, grain, x, y, (arc.lands_at - seconds) * 9.0)
  if grain.mineral != :dust {
    draw_glint(pen, frame, x, y, seconds * 0.4 + noise(arc.index, 4))
  }
}

// A grain also travels toward us, from the prospector's path to its place on the blanket.
fn project(frame: Frame, arc: Arc, point: Point, seconds: F64) -> (F64, F64) {
  nearer = (resting_y(frame, arc.index) - frame.path()) * (seconds / arc.lands_at).powi(2)
  (point.x, frame.y_at(point.altitude) + nearer)
}

fn radius_of(frame: Frame, grain: Grain) -> F64 { (0.5 + F64(grain.size) * 0.075) * frame.zoom() }

fn draw_grain(pen: Pen, frame: Frame, index: Int, grain: Grain, x: F64, y: F64, spin: F64) {
  (radius, color) = (radius_of(frame, grain), color_of(grain.mineral))
  angle = spin + 6.0 * noise(index, 3)
  (dx, dy) = (radius * angle.cos(), radius * angle.sin())
  corners = [(x + dx, y + dy), (x - dy, y + dx), (x - dx, y - dy), (x + dy, y - dx)]
  match grain.mineral {
    :gold => {
      oval(pen, "#8a5200", x + 0.4, y + 0.6, radius + 0.3, radius + 0.3)
      oval(pen, color, x, y, radius, radius)
    }
    :pyrite => {
      polygon(pen, color, corners)
      polygon(pen, "#6f7d55", [corners[0], corners[1], (x, y)])
    }
    :dust => polygon(pen, color, [
      corners[0],
      corners[1],
      (x - dx * 0.7 + dy * 0.7, y - dy * 0.7 - dx * 0.7),
    ])
  }
}

// A star of light that flares briefly each time `cycle` passes a whole number.
fn draw_glint(pen: Pen, frame: Frame, x: F64, y: F64, cycle: F64) {
  reach = (1.0 - (cycle - cycle.round()).abs() / 0.02) * 7.0 * frame.zoom()
  if reach <= 0.0 { return }
  oval(pen, "#fffbe6", x, y, reach, reach / 9.0)
  oval(pen, "#fffbe6", x, y, reach / 9.0, reach)
}
