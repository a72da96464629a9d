// How the assayer judges a blanket.
import ./grains { Grain, total_weight, weight_of }

pub const dollars_per_gram = 100
const micrograms_per_dollar = 1_000_000 / dollars_per_gram

// The least share of a blanket's weight that has to be gold, in percent.
pub type PostedPurity = Int where 1 <= it <= 100

pub type Verdict = paid(dollars: Int) | rejected

pub fn Verdict.dollars(self) -> Int {
  match self {
    :paid(dollars) => dollars
    :rejected => 0
  }
}

// Gold's share of the weight, in percent. It's rounded down, so that a blanket which falls just
// short never looks as though it would pass.
pub fn purity(sample: [Grain]) -> Int {
  spec whole = total_weight(sample)
  claim if whole > 0 {
    result * whole <= weight_of(sample, :gold) * 100 < (result + 1) * whole
  } else {
    result == 0
  }

  total = total_weight(sample)
  if total == 0 { 0 } else { weight_of(sample, :gold) * 100 / total }
}

// What the gold in a sample is worth, in whole dollars.
pub fn worth(sample: [Grain]) -> Int { weight_of(sample, :gold) / micrograms_per_dollar }

pub fn judge(sample: [Grain], posted: PostedPurity) -> Verdict {
  spec gold = weight_of(sample, :gold)

  // A blanket is rejected just when it's empty or below the posted purity, with no rounding.
  claim (result == :rejected) == (sample.is_empty() or gold * 100 < posted * total_weight(sample))

  // Any other earns a dollar for each whole 10 milligrams of gold.
  claim if result is :paid(dollars) { dollars * 10_000 <= gold < (dollars + 1) * 10_000 }

  // Fool's gold never fools the assayer.
  claim if sample.all(grain => grain.mineral != :gold) { result == :rejected }

  // Clean gold is never turned away.
  claim if sample.size > 0 and sample.all(grain => grain.mineral == :gold) { result != :rejected }

  if purity(sample) < posted { :rejected } else { :paid(worth(sample)) }
}
