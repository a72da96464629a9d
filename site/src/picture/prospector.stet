// The prospector, who is drawn around the spot on the ground under the shovel's blade.
import browser
import ../rules/wind { windup_seconds }
import ./shapes { Pen, line, oval, polygon }

const skin = "#e0a77c"
const shirt = "#c4452f"

// `stride` runs from -1 to 1, and `toss_seconds` is none between tosses.
pub data Pose { stride: F64, flutter: F64, toss_seconds: F64?, is_loaded: Bool }

pub fn draw(pen: Pen, pose: Pose) {
  lift = swing(pose.toss_seconds else 0.0)
  pen.translate(-38, 0)
  oval(pen, "#0004", 4.0, 0.0, 28.0, 4.0)
  draw_leg(pen, "#223350", -9.0 + 16.0 * pose.stride)
  draw_leg(pen, "#30496f", 10.0 - 16.0 * pose.stride)

  // Everything above the belt leans back with the swing.
  pen.translate(0, -44)
  pen.rotate(0.12 - 0.26 * lift)
  line(pen, shirt, 21.0, [(0.0, -8.0), (1.0, -27.0)])
  line(pen, "#30496f", 10.0, [(-6.0, 0.0), (6.0, 0.0)])
  line(pen, "#3b2417", 3.0, [(5.0, -5.0), (3.0, -35.0)])
  draw_head(pen, pose.flutter)
  draw_shovel(pen, lift, pose.is_loaded)
}

// How high the shovel is, from 0 at rest to 1 at the top. It dips, flings, and then sinks back.
fn swing(seconds: F64) -> F64 {
  progress = seconds / windup_seconds
  if progress < 1.0 { return progress.powi(2) * (5.0 * progress - 4.0) }
  1.0 / (1.0 + ((progress - 1.0) / 1.6).powi(6))
}

fn draw_leg(pen: Pen, color: Str, foot: F64) {
  line(pen, color, 10.0, [(0.0, -43.0), (foot * 0.6 + 3.0, -24.0), (foot, -10.0)])
  line(pen, "#2a1810", 8.0, [(foot, -13.0), (foot, -3.0), (foot + 7.0, -3.0)])
}

fn draw_head(pen: Pen, flutter: F64) {
  polygon(pen, "#f2c14e", [(0.0, -39.0), (24.0, -36.0 + 3.0 * flutter), (2.0, -32.0)])
  oval(pen, skin, 3.0, -47.0, 8.5, 9.0)
  oval(pen, skin, 12.0, -47.0, 3.0, 2.3)
  polygon(pen, "#ece6da", [
    (-4.0, -48.0),
    (3.0, -44.0),
    (12.0, -44.5),
    (14.0 + flutter, -29.0),
    (3.0, -33.0),
    (-4.0, -40.0),
  ])
  oval(pen, "#2a1810", 7.5, -49.5, 1.1, 1.1)
  polygon(pen, "#74502f", [(-7.0, -54.0), (-5.0, -67.0), (2.0, -65.0), (9.0, -68.0), (12.0, -55.0)])
  line(pen, "#54371f", 3.5, [(-17.0, -56.0), (-10.0, -53.0), (15.0, -55.0), (22.0, -59.0)])
}

fn draw_shovel(pen: Pen, lift: F64, is_loaded: Bool) {
  hand = (12.0 + 8.0 * lift, -2.0 - 14.0 * lift)
  line(pen, "#9c3222", 8.0, [(0.0, -28.0), (8.0 * lift, -13.0 - 4.0 * lift), hand])
  pen.translate(hand.0, hand.1)
  pen.rotate(0.1 - 0.5 * lift)
  line(pen, "#6b3f1d", 3.0, [(-34.0, 0.0), (18.0, 0.0)])
  oval(pen, skin, 0.0, 0.0, 4.2, 4.2)
  if is_loaded {
    oval(pen, "#b9805f", 29.0, -3.0, 11.0, 6.0)
    for (x, y) in [(24.0, -5.0), (30.0, -7.0), (35.0, -4.0)] {
      oval(pen, "#ffc933", x, y, 1.4, 1.4)
    }
  }

  polygon(pen, "#b4bcc4", [(15.0, -2.0), (45.0, -3.0), (38.0, 4.0), (18.0, 4.0)])
}
