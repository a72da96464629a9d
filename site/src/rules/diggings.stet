// The five places to dig, and the gravel that each one gives.
import random
import ./assay { PostedPurity }
import ./grains { Grain, GrainSize, Mineral }
import ./wind { Weather }

pub table Digging | title: Str       | posted: PostedPurity | usual_wind: F64 | gustiness: F64 {
  flat            | "Greenhorn Flat" | 70                   | 4.5             | 0.08
  gulch           | "Fool’s Gulch"   | 75                   | 5.0             | 0.18
  pass            | "Widow’s Pass"   | 80                   | 6.0             | 0.55
  mesa            | "Miser’s Mesa"   | 92                   | 5.0             | 0.28
  wash            | "Moonlight Wash" | 85                   | 4.5             | 0.22
}

pub table story(digging: Digging) -> Str {
  :flat  => "A steady dawn breeze, fine pyrite and an easygoing assayer."
  :gulch => "The pyrite here is coarse, and it flies much like the small gold."
  :pass  => "Rich gravel and wild gusts. Watch the wind that’s coming before you let fly."
  :mesa  => "This assayer wants it almost spotless. One lump of pyrite can ruin you."
  :wash  => "By moonlight, pyrite looks just like gold. Only its size and its flight give it away."
}

pub fn Digging.weather(self) -> Weather { Weather { usual: @usual_wind, gustiness: @gustiness } }
pub fn Digging.next(self) -> Digging? { Digging.all.get(Int(self) + 1) }
pub fn Digging.is_dark(self) -> Bool { self == :wash }

// What the prospector takes a grain for. The wind and the assayer go by what it really is.
pub fn Digging.looks_like(self, grain: Grain) -> Grain {
  if @is_dark() and grain.mineral == :pyrite { Grain { ..grain, mineral: :gold } } else { grain }
}

// A digging always gives the same load, so that one day's pay can be compared with another's.
internal fn Digging.load(self) -> List<Grain> {
  claim result.size > 300

  var load = match self {
    :flat => seam(:gold, 100, 14, 24) + seam(:pyrite, 170, 24, 48) + seam(:dust, 280, 14, 56)
    :gulch => seam(:gold, 140, 13, 24) + seam(:pyrite, 190, 26, 53) + seam(:dust, 270, 14, 56)
    :pass => seam(:gold, 170, 14, 25) + seam(:pyrite, 190, 24, 54) + seam(:dust, 280, 14, 58)
    :mesa => seam(:gold, 190, 14, 27) + seam(:pyrite, 200, 24, 52) + seam(:dust, 290, 14, 58)
    :wash => seam(:gold, 210, 14, 28) + seam(:pyrite, 220, 24, 56) + seam(:dust, 290, 14, 58)
  }

  var rng = random.new(1849)
  rng.shuffle(edit load)
  load
}

pub fn Digging.load_size(self) -> Size { @load().size }

// What all the gold in a load is worth.
pub fn Digging.riches(self) -> Int {
  claim result >= 0

  assay.worth(@load())
}

// Grains of one mineral, with more small ones than large.
fn seam(mineral: Mineral, count: Size, smallest: GrainSize, largest: GrainSize) -> List<Grain> {
  List.filled_by(count, i => {
    extra = (largest - smallest + 1) * i * (i + count) / (2 * count * count)
    Grain { mineral, size: smallest + extra }
  })
}
