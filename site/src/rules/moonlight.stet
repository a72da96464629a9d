// The proof that a survey of Moonlight Wash can't tell gold from pyrite. Nothing here runs in the
// page.
import ./diggings { Digging }
import ./field { Place, blankets }
import ./grains { Grain }
import ./round { Resting, grains_at }
import ./survey { Heap, Survey, look_over }
import ./tally { Glitter, Tally }

spec fn looks_the_same(a: Grain, b: Grain) -> Bool {
  a.size == b.size and (a.mineral == :dust) == (b.mineral == :dust)
}

// Whether one ground is the other with any of its gold turned to pyrite, or its pyrite to gold.
spec fn are_lookalikes(a: [Resting], b: [Resting]) -> Bool {
  a.size == b.size
    and every i in 0..a.size { a[i].x == b[i].x and looks_the_same(a[i].grain, b[i].grain) }
}

pub proof fn lookalikes_get_the_same_survey(
  a: [Resting],
  b: [Resting],
  in_the_air: Int,
  has_tosses_left: Bool,
) {
  require are_lookalikes(a, b)

  spec of_a = look_over(a, in_the_air, has_tosses_left, :wash)
  spec of_b = look_over(b, in_the_air, has_tosses_left, :wash)
  claim identical(of_a, of_b)

  prove every place: Place { measure(grains_at(a, place)) == measure(grains_at(b, place)) } by {
    each_place_measures_the_same(a, b, place)
  }

  filter_same(
    blankets,
    blanket => grains_at(a, :blanket(blanket)).size > 0,
    blanket => grains_at(b, :blanket(blanket)).size > 0,
  )
  prove tally.loaded_blankets(a) == tally.loaded_blankets(b)
  prove every i in 0..6 {
    identical(of_a.heaps[i], of_b.heaps[i])
  } by {
    heaps_read_the_same(
      Tally(a, i + 1, Digging.wash.posted),
      Tally(b, i + 1, Digging.wash.posted),
      of_a.heaps[i],
      of_b.heaps[i],
    )
  }
}

proof fn heaps_read_the_same(a: Tally, b: Tally, of_a: Heap, of_b: Heap) {
  require a.blanket == b.blanket and measure(a.grains) == measure(b.grains)
  require Heap(a, true) returns _ and identical(Heap(a, true), of_a)
  require Heap(b, true) returns _ and identical(Heap(b, true), of_b)
  claim identical(of_a, of_b)

  prove a.grains.count(grain => grain.mineral != :dust)
    == b.grains.count(grain => grain.mineral != :dust)
}

// How many grains there are, how many of them glitter, and the sum of those ones' widths.
spec fn measure(grains: [Grain]) -> (Int, Int, Int) {
  shiny = grains.filter(grain => grain.mineral != :dust)
  (grains.size, shiny.size, shiny.sum(grain => Int(grain.size)))
}

proof fn each_place_measures_the_same(a: [Resting], b: [Resting], place: Place) {
  require are_lookalikes(a, b)
  claim measure(grains_at(a, place)) == measure(grains_at(b, place))

  if a.size > 0 {
    each_place_measures_the_same(a[..a.size - 1], b[..b.size - 1], place)
  }
}
