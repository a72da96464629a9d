// Paints the game in two layers: what stays still, and what changes on each frame.
import browser
import ../game
import ../rules/wind
import ./breeze
import ./desert
import ./frame as frames { Frame }
import ./gravel
import ./guides
import ./prospector { Pose }
import ./row
import ./shapes { Pen }

// What moves in the picture but has no bearing on the game.
type Motion { time: F64, walker_x: F64, wind_run: F64 = 0.0 }

fn wind_now() -> F64 { game.digging.weather().speed_at(game.time) }

fn Motion.catch_up(edit self) {
  seconds = game.time - @time
  @time = game.time
  @wind_run += wind_now() * seconds
  @walker_x += (F64(game.aim.stand) - @walker_x) * (1.0 - (-12.0 * seconds).exp())
}

// When the browser's graphics restart, it gives the canvas back blank.
var restarts = 0

pub fn paint_backdrop(canvas: HTMLCanvasElement) {
  pen = canvas.get_context("2d") else return
  canvas.on_contextrestored(_ => @restarts += 1)
  var painted_for = (0, 0, game.digging, @restarts)
  loop {
    _ = await Window.next_frame()
    (wide, high) = pixels_of(canvas)
    if painted_for == (wide, high, game.digging, @restarts) { continue }
    painted_for = (wide, high, game.digging, @restarts)
    frame = prepare(pen)
    desert.draw(pen, frame, game.digging)
    row.draw(pen, frame)
  }
}

pub fn paint_action(canvas: HTMLCanvasElement) {
  pen = canvas.get_context("2d") else return
  var motion = Motion { time: game.time, walker_x: F64(game.aim.stand) }
  loop {
    _ = await Window.next_frame()
    motion.catch_up()
    frame = prepare(pen)
    if not Window.matches_media("(prefers-reduced-motion: reduce)") {
      breeze.draw(pen, frame, motion.wind_run, wind_now())
    }

    if game.phase == :aiming {
      guides.draw_forecast(pen, frame, game.mounds, game.digging.is_dark())
      guides.draw_handle(pen, frame, game.aim)
    }

    draw_prospector(pen, frame, motion.walker_x)
    if game.can_choose { row.outline(pen, frame, game.chosen) }
    draw_gravel(pen, frame)
  }
}

fn pixels_of(canvas: HTMLCanvasElement) -> (Int, Int) {
  ratio = min(window.device_pixel_ratio, 2.0)
  (
    (F64(canvas.client_width) * ratio).to_int_clamped(1, 8000),
    (F64(canvas.client_height) * ratio).to_int_clamped(1, 8000),
  )
}

// Wipes the canvas, fits it to its place on the screen, and has the pen draw in the frame's units.
fn prepare(pen: Pen) -> Frame {
  canvas = pen.canvas
  (wide, high) = pixels_of(canvas)
  if canvas.width != wide { canvas.width = wide }
  if canvas.height != high { canvas.height = high }
  frame = Frame.fitting(F64(wide), F64(high))
  scale = F64(wide) / frames.width
  pen.set_transform(scale, 0, 0, scale, 0, 0)
  pen.clear_rect(0, 0, frames.width, frame.height)
  frame
}

fn draw_prospector(pen: Pen, frame: Frame, x: F64) {
  haste = min((F64(game.aim.stand) - x).abs() / 12.0, 1.0)
  toss_seconds = game.shower?.seconds
  pose = Pose {
    stride: (game.time * 18.0).sin() * haste,
    flutter: (game.time * 11.0).sin(),
    toss_seconds,
    is_loaded: if toss_seconds is some(seconds) {
      seconds < wind.windup_seconds
    } else {
      game.phase == :aiming
    },
  }

  shapes.placed(pen, x, frame.path(), frame.zoom(), () => prospector.draw(pen, pose))
}

fn draw_gravel(pen: Pen, frame: Frame) {
  for index, resting in game.ground {
    if game.aloft[index] { continue }
    gravel.draw_resting(pen, frame, index, resting.grain, F64(resting.x), game.time)
  }

  shower = game.shower else return
  for arc in shower.arcs {
    gravel.draw_flying(pen, frame, game.ground[arc.index].grain, arc, shower.seconds)
  }
}
