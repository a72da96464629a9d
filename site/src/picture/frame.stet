// How the camp fits a picture of any shape. A picture is always 1200 units wide, one for each
// centimeter, and things are drawn larger in a tall one so that they still show on a phone.
import ../rules/field
import ../rules/flight { Aim }
import ../rules/shower { shovel_height }

pub const width = F64(field.camp_width)

// The altitude at the picture's top edge, in centimeters.
const ceiling = 670.0

pub data Frame { height: F64 }

pub fn Frame.fitting(pixels_wide: F64, pixels_high: F64) -> Frame {
  Frame { height: width * max(pixels_high, 1.0) / max(pixels_wide, 1.0) }
}

pub fn Frame.zoom(self) -> F64 { (@height / 460.0).clamp(0.6, 1.7) }
pub fn Frame.horizon(self) -> F64 { @height - 160.0 * @zoom() }

// The prospector walks along this line, just behind the blankets.
pub fn Frame.path(self) -> F64 { @height - 106.0 * @zoom() }
pub fn Frame.row_top(self) -> F64 { @height - 98.0 * @zoom() }
pub fn Frame.row_depth(self) -> F64 { 80.0 * @zoom() }

pub fn Frame.y_at(self, altitude: F64) -> F64 { @path() * (1.0 - altitude / ceiling) }

// These convert between a toss's height and where it peaks in the picture.
pub fn Frame.height_at(self, y: F64) -> F64 { ceiling * (1.0 - y / @path()) - shovel_height }
pub fn Frame.peak_of(self, aim: Aim) -> F64 { @y_at(shovel_height + F64(aim.height)) }
