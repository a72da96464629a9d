// Paints the game in two layers: what stays still, and what changes on each frame.
import browser
import ../game
import ../rules/grains { Grain }
import ./frame as frames { Frame }
import ./gravel
import ./row
import ./shapes { Pen }

pub fn paint_backdrop(canvas: HTMLCanvasElement) {
  pen = canvas.get_context("2d") else return
  var painted_for = (0, 0, game.digging)
  loop {
    _ = await Window.next_frame()
    (wide, high) = pixels_of(canvas)
    if painted_for == (wide, high, game.digging) { continue }
    painted_for = (wide, high, game.digging)
    frame = prepare(pen)
    row.draw(pen, frame)
  }
}

pub fn paint_action(canvas: HTMLCanvasElement) {
  pen = canvas.get_context("2d") else return
  loop {
    _ = await Window.next_frame()
    frame = prepare(pen)
    if game.can_choose { row.outline(pen, frame, game.chosen) }
    draw_gravel(pen, frame)
  }
}

fn pixels_of(canvas: HTMLCanvasElement) -> (Int, Int) {
  ratio = min(window.device_pixel_ratio, 2.0)
  (
    (F64(canvas.client_width) * ratio).to_int_clamped(1, 8000),
    (F64(canvas.client_height) * ratio).to_int_clamped(1, 8000),
  )
}

// Wipes the canvas, fits it to its place on the screen, and has the pen draw in the frame's units.
fn prepare(pen: Pen) -> Frame {
  canvas = pen.canvas
  (wide, high) = pixels_of(canvas)
  if canvas.width != wide { canvas.width = wide }
  if canvas.height != high { canvas.height = high }
  frame = Frame.fitting(F64(wide), F64(high))
  scale = F64(wide) / frames.width
  pen.set_transform(scale, 0, 0, scale, 0, 0)
  pen.clear_rect(0, 0, frames.width, frame.height)
  frame
}

fn draw_gravel(pen: Pen, frame: Frame) {
  for index, resting in game.round.ground {
    if game.aloft[index] { continue }
    gravel.draw_resting(pen, frame, index, as_seen(resting.grain), F64(resting.x), game.time)
  }

  shower = game.shower else return
  for arc in shower.arcs {
    gravel.draw_flying(pen, frame, as_seen(game.round.load[arc.index]), arc, shower.seconds)
  }
}

fn as_seen(grain: Grain) -> Grain {
  Grain { ..grain, mineral: game.digging.looks_like(grain.mineral) }
}
