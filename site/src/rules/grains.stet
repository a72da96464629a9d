// What the gravel is made of. Every weight in the game is in micrograms.

// Densities are in grams per cubic centimeter.
pub table Mineral | label: Str | density: Int {
  gold            | "Gold"     | 19
  pyrite          | "Pyrite"   | 5
  dust            | "Dust"     | 2
}

// A grain's width, in tenths of a millimeter.
pub type GrainSize = Int where 1 <= it <= 99

pub data Grain { mineral: Mineral, size: GrainSize }

// A grain is weighed as a cube, which makes its weight a whole number of micrograms.
pub fn Grain.weight(self) -> Int {
  claim result > 0

  @mineral.density * @size * @size * @size
}

pub fn count_of(grains: [Grain], mineral: Mineral) -> Int {
  grains.count(grain => grain.mineral == mineral)
}

pub fn weight_of(grains: [Grain], mineral: Mineral) -> Int {
  grains.sum(grain => if grain.mineral == mineral { grain.weight() } else { 0 })
}

pub fn total_weight(grains: [Grain]) -> Int { grains.sum(grain => grain.weight()) }
