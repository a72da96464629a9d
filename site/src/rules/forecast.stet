// Where a toss would land if the wind held, averaged over every grain's luck.
import ./diggings { Digging }
import ./field { Blanket }
import ./flight { Aim, Luck, WindSpeed, landing }
import ./grains { Grain, Mineral }

// The camp is cut into strips this many centimeters wide.
pub const strip_width = 10
pub const strip_count = field.camp_width / strip_width

// The weight that's expected on each strip, of the grains that look like one mineral.
pub data Mound { mineral: Mineral, weights: List<F64> }

pub fn mounds(sample: [Grain], aim: Aim, wind: WindSpeed, digging: Digging) -> List<Mound> {
  Mineral.all.map(mineral => {
    alike = sample.filter(grain => digging.looks_like(grain).mineral == mineral)
    Mound { mineral, weights: scattered(tumbled(alike, aim, wind, digging)) }
  })
}

// The weight that's expected on a blanket, to the nearest microgram.
pub fn Mound.weight_on(self, blanket: Blanket) -> Int {
  first = field.left_edge(blanket) / strip_width
  @weights[first..first + field.blanket_width / strip_width].sum().round().to_int(low: 0)
    else panic("a forecast's weight is out of range")
}

// Both parts of a grain's luck are the sum of two dice, which eleven steps stand in for.
const reach = 5

fn chance_of(step: Int) -> F64 { F64(reach + 1 - step.abs()) / F64((reach + 1) * (reach + 1)) }

// A grain flies as what it is, but is weighed as what it looks like.
fn tumbled(sample: [Grain], aim: Aim, wind: WindSpeed, digging: Digging) -> List<F64> {
  var weights = List.filled(strip_count + reach, 0.0)
  for grain in sample {
    weight = F64(digging.looks_like(grain).weight())
    for step in -reach..=reach {
      strip = landing(grain, aim, wind, Luck { tumble: 100 + step * 17 / 2 }) / strip_width
      if strip < weights.size { weights[strip] += weight * chance_of(step) }
    }
  }

  weights
}

fn scattered(weights: [F64]) -> List<F64> {
  List.filled_by(strip_count, strip => {
    var total = 0.0
    for step in max(-reach, -strip)..=reach { total += weights[strip + step] * chance_of(step) }

    total
  })
}
