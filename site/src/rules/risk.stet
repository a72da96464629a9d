// Which good blankets the toss that's being aimed is likely to spoil.
import ./assay { PostedPurity }
import ./field { Blanket }
import ./forecast { Mound }
import ./grains { total_weight, weight_of }
import ./survey { Heap }
import ./tally { Tally }

// `mounds` is the forecast for the chosen blanket's toss. A heap that's read by moonlight is left
// out, since a warning would give away that it passes.
pub fn at_risk(
  heaps: [Heap],
  chosen: Blanket,
  mounds: [Mound],
  posted: PostedPurity,
) -> List<Tally> {
  heaps
    .filter_map(heap => if heap.reading is :by_daylight(it) { it } else { none })
    .filter(it => it.would_pass and it.blanket != chosen and would_fall_short(it, mounds, posted))
}

// Whether a blanket's likely purity is below the posted one.
fn would_fall_short(now: Tally, mounds: [Mound], posted: PostedPurity) -> Bool {
  gold = weight_of(now.grains, :gold)
    + mounds.sum(mound => if mound.mineral == :gold { mound.weight_on(now.blanket) } else { 0 })
  total = total_weight(now.grains) + mounds.sum(mound => mound.weight_on(now.blanket))
  gold * 100 < posted * total
}

// The one that the advice names.
pub fn dearest(risks: [Tally]) -> Tally? { risks.min_by(it => (-it.worth, it.blanket)) }
