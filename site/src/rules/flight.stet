// Where the wind puts a grain. This is all in whole numbers, so that it can be proved.
import random { Rng }
import ./grains { Grain }

pub const min_stand = 60
pub const max_stand = 1040
pub const min_height = 50
pub const max_height = 500
pub const max_wind = 100

// Where the prospector stands, and how far the gravel rises from the shovel, in centimeters.
pub type Stand = Int where min_stand <= it <= max_stand
pub type Height = Int where min_height <= it <= max_height

// The wind's speed, in tenths of a meter a second.
pub type WindSpeed = Int where 0 <= it <= max_wind

pub data Aim { stand: Stand, height: Height }

pub const opening_aim = Aim { stand: 180, height: 380 }

// What chance does to one grain in one toss.
pub data Luck {
  // How much wind it catches as it spins, in percent of the usual.
  tumble: Int where 50 <= it <= 150 = 100,
  // How far to one side it leaves the shovel, in centimeters.
  scatter: Int where -60 <= it <= 60 = 0,
}

// Each part is the sum of two dice, so that middling luck is the likeliest.
pub fn Luck.draw(edit rng: Rng) -> Luck {
  Luck { tumble: 50 + rng.below(51) + rng.below(51), scatter: rng.below(61) - rng.below(61) }
}

// A grain's weight for each unit of the area that the wind pushes on. It's all that the wind can
// tell about a grain.
pub fn heft(grain: Grain) -> Int { grain.mineral.density * grain.size }

// How far the wind carries a grain, in centimeters. The 150 keeps the finest dust from going on for
// ever, and the 12 fits an ordinary toss to the row of blankets.
pub fn drift(grain: Grain, height: Height, wind: WindSpeed, luck: Luck) -> Int {
  claim result >= 0

  wind * height * luck.tumble / (12 * (heft(grain) + 150))
}

pub fn landing(grain: Grain, aim: Aim, wind: WindSpeed, luck: Luck) -> Int {
  aim.stand + luck.scatter + drift(grain, aim.height, wind, luck)
}

pub proof fn larger_or_denser_drifts_no_farther(
  a: Grain,
  b: Grain,
  height: Height,
  wind: WindSpeed,
  luck: Luck,
) {
  require a.size >= b.size and a.mineral.density >= b.mineral.density
  claim drift(a, height, wind, luck) <= drift(b, height, wind, luck)
}

// Pyrite that's 3.8 times as wide as a grain of gold flies exactly as that does.
pub proof fn large_pyrite_flies_like_small_gold(
  pyrite: Grain,
  gold: Grain,
  aim: Aim,
  wind: WindSpeed,
  luck: Luck,
) {
  require pyrite.mineral == :pyrite and gold.mineral == :gold and pyrite.size * 10 == gold.size * 38
  claim landing(pyrite, aim, wind, luck) == landing(gold, aim, wind, luck)
}
