// The proof that a survey of Moonlight Wash can't tell gold from pyrite. Nothing here runs in the
// page.
import ./dig { as_seen }
import ./grains { Grain }
import ./round { Resting }
import ./survey { look_over }

spec fn looks_the_same(a: Grain, b: Grain) -> Bool {
  a.size == b.size and (a.mineral == :dust) == (b.mineral == :dust)
}

// Whether one ground is the other with any of its gold turned to pyrite, or its pyrite to gold.
spec fn are_lookalikes(a: [Resting], b: [Resting]) -> Bool {
  a.size == b.size
    and every i in 0..a.size { a[i].x == b[i].x and looks_the_same(a[i].grain, b[i].grain) }
}

pub proof fn lookalikes_get_the_same_survey(
  a: [Resting],
  b: [Resting],
  in_the_air: Int,
  has_tosses_left: Bool,
) {
  require are_lookalikes(a, b)
  claim identical(
    look_over(a, in_the_air, has_tosses_left, :wash),
    look_over(b, in_the_air, has_tosses_left, :wash),
  )

  prove as_seen(a, :wash) == as_seen(b, :wash)
}
