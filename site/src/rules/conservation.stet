// The proof that the counts add up. Nothing here runs in the page.
import ./field { Blanket, Place, blankets, place_at }
import ./grains { Grain }
import ./round { Resting, Round, gold_on, grains_at }

// All that the page would find by looking on each blanket in turn, and then in the desert.
pub spec fn count_everywhere(ground: [Resting]) -> Int {
  blankets.sum(blanket => grains_at(ground, :blanket(blanket)).size)
    + grains_at(ground, :desert).size
}

// The same, for the grains of one mineral and one size.
spec fn count_kind_everywhere(ground: [Resting], kind: Grain) -> Int {
  blankets.sum(blanket => count_kind_at(ground, :blanket(blanket), kind))
    + count_kind_at(ground, :desert, kind)
}

spec fn count_kind_at(ground: [Resting], place: Place, kind: Grain) -> Int {
  grains_at(ground, place).count(grain => grain == kind)
}

pub proof fn counts_equal_the_starting_load(round: Round, kind: Grain) {
  claim count_everywhere(round.ground) == round.load.size
  claim count_kind_everywhere(round.ground, kind) == round.load.count(grain => grain == kind)

  each_grain_has_one_place(round.ground)
  each_grain_is_counted_once(round.ground, round.load, kind)
}

pub proof fn each_grain_has_one_place(ground: [Resting]) {
  claim count_everywhere(ground) == ground.size

  if ground.is_empty() { return }
  last = ground.size - 1
  each_grain_has_one_place(ground[..last])
  prove every place: Place {
    grains_at(ground, place).size
      == grains_at(ground[..last], place).size
        + (if place_at(ground[last].x) == place { 1 } else { 0 })
  }
}

proof fn each_grain_is_counted_once(ground: [Resting], load: [Grain], kind: Grain) {
  require ground.size == load.size and every i in 0..load.size { ground[i].grain == load[i] }
  claim count_kind_everywhere(ground, kind) == load.count(grain => grain == kind)

  if load.is_empty() { return }
  last = load.size - 1
  each_grain_is_counted_once(ground[..last], load[..last], kind)
  prove every place: Place {
    count_kind_at(ground, place, kind)
      == count_kind_at(ground[..last], place, kind)
        + (if place_at(ground[last].x) == place and load[last] == kind { 1 } else { 0 })
  }
}

pub proof fn no_blanket_has_more_gold_than_its_load(
  ground: [Resting],
  load: [Grain],
  blanket: Blanket,
) {
  require ground.size == load.size and every i in 0..load.size { ground[i].grain == load[i] }
  claim 0
    <= gold_on(ground, blanket)
    <= load.sum(grain => if grain.mineral == :gold { grain.weight() } else { 0 })

  if load.is_empty() { return }
  last = load.size - 1
  no_blanket_has_more_gold_than_its_load(ground[..last], load[..last], blanket)
}
