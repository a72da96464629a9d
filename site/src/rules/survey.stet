// All that the cards, the ledger and the advice can say about the gravel.
import ./assay
import ./conservation
import ./dig { Dig, as_seen }
import ./diggings { Digging }
import ./field { Blanket }
import ./round { Assay, Resting, grains_at, is_fair }
import ./tally { Glitter, Tally, count_down_at }

pub type Reading = empty | by_daylight(Tally) | by_moonlight(Glitter?)

// What's on one blanket.
pub data Heap { key blanket: Blanket, count: Int, reading: Reading }

pub data Survey {
  heaps: List<Heap>,
  on_blankets: Int,
  in_the_air: Int,
  lost: Int,
  lost_worth: Int?,
  best_to_sell: Tally?,
  // The blanket to offer next.
  suggestion: Blanket?,
}

pub fn Survey.new(dig: Dig) -> Survey {
  // At every moment of every toss, the figures add up to the digging's load.
  claim result.on_blankets + result.in_the_air + result.lost == dig.digging.load_size()
  claim result.on_blankets == result.heaps.sum(heap => heap.count)
  claim if dig.shower is none { result.in_the_air == 0 }

  // Each place counts just the grains that have come down on it.
  claim result.heaps.size == 6
  claim every i, heap in result.heaps {
    heap.blanket == i + 1
      and heap.count == count_down_at(dig.round.ground, dig.aloft(), :blanket(heap.blanket))
  }

  claim result.lost == count_down_at(dig.round.ground, dig.aloft(), :desert)

  // Once the grains are down, a card promises just what the assayer would do.
  claim if dig.shower is none {
    every heap in result.heaps { is_honest(heap, dig.round.ground, dig.digging) }
  }

  // This carries the claims on `look_over`, and those in moonlight.stet, to the page.
  claim identical(
    result,
    look_over(
      tally.landed(dig.round.ground, dig.aloft()),
      result.in_the_air,
      dig.tosses_left() > 0,
      dig.digging,
    ),
  )

  seen = tally.landed(dig.round.ground, dig.aloft())
  look_over(seen, dig.shower?.aloft_count() else 0, dig.tosses_left() > 0, dig.digging)
}

spec fn is_honest(heap: Heap, ground: [Resting], digging: Digging) -> Bool {
  :by_daylight(it) = heap.reading else return true
  verdict: assay.Verdict = if it.would_pass { :paid(it.worth) } else { :rejected }
  is_fair(Assay { blanket: heap.blanket, verdict }, ground, digging.posted)
}

// This goes only by how the gravel looks, so it can't give away what moonlight hides.
internal fn look_over(
  ground: [Resting],
  in_the_air: Int,
  has_tosses_left: Bool,
  digging: Digging,
) -> Survey {
  claim result.on_blankets + result.lost == ground.size
  claim result.on_blankets == result.heaps.sum(heap => heap.count)
  claim result.in_the_air == in_the_air and result.lost == grains_at(ground, :desert).size
  claim result.heaps.size == 6
  claim every i, heap in result.heaps {
    heap.blanket == i + 1 and heap.count == grains_at(ground, :blanket(heap.blanket)).size
  }

  claim every heap in result.heaps { is_honest(heap, ground, digging) }
  claim every i, heap in result.heaps {
    identical(heap, Heap(Tally(as_seen(ground, digging), i + 1, digging.posted), digging.is_dark()))
  }

  // Gold is valued everywhere but at Moonlight Wash.
  claim every heap in result.heaps {
    (heap.reading is :by_daylight(_)) == (heap.count > 0 and digging != :wash)
  }

  claim (result.lost_worth is none) == (digging == :wash)
  claim if digging == :wash { result.best_to_sell is none }

  // The player is never left holding an empty blanket while another has gravel.
  claim if result.suggestion is some(blanket) {
    grains_at(ground, :blanket(blanket)).size > 0
  } else {
    result.on_blankets == 0
  }

  // If any blanket looks pure enough, so does the one that's offered for sale. By day, it's one
  // that would fetch the most.
  claim every blanket: Blanket {
    other = Tally(as_seen(ground, digging), blanket, digging.posted)
    if other.would_pass and not has_tosses_left and result.suggestion is some(offered) {
      offer = Tally(as_seen(ground, digging), offered, digging.posted)
      offer.would_pass and (digging == :wash or offer.worth >= other.worth)
    }
  }

  seen = as_seen(ground, digging)
  tallies = tally.of_each_blanket(seen, digging.posted)
  lost = grains_at(seen, :desert)
  is_dark = digging.is_dark()
  proof conservation.each_grain_has_one_place(seen)
  Survey {
    heaps: tallies.map(it => Heap(it, is_dark)),
    on_blankets: tallies.sum(it => it.grains.size),
    in_the_air,
    lost: lost.size,
    lost_worth: if is_dark { none } else { assay.worth(lost) },
    best_to_sell: if is_dark { none } else { tally.best_to_sell(tallies) },
    suggestion: if is_dark {
      tally.suggest_in_the_dark(tallies, has_tosses_left)
    } else {
      tally.suggest(tallies, has_tosses_left)
    },
  }
}

internal fn Heap.new(truth: Tally, is_dark: Bool) -> Heap {
  reading: Reading = if truth.grains.is_empty() {
    :empty
  } else if is_dark {
    :by_moonlight(truth.glitter())
  } else {
    :by_daylight(truth)
  }

  Heap { blanket: truth.blanket, count: truth.grains.size, reading }
}
