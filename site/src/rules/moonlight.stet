// The proof that neither a survey of Moonlight Wash nor a tool can tell gold from pyrite. Nothing
// here runs in the page.
import ./dig { as_seen, worked }
import ./field { Blanket, place_at }
import ./grains { Grain }
import ./round { Resting, Round }
import ./survey { look_over }
import ./tools { Tool }

spec fn looks_the_same(a: Grain, b: Grain) -> Bool {
  a.size == b.size and (a.mineral == :dust) == (b.mineral == :dust)
}

// Whether one ground is the other with any of its gold turned to pyrite, or its pyrite to gold.
spec fn are_lookalikes(a: [Resting], b: [Resting]) -> Bool {
  a.size == b.size
    and every i in 0..a.size { a[i].x == b[i].x and looks_the_same(a[i].grain, b[i].grain) }
}

pub proof fn lookalikes_get_the_same_survey(
  a: [Resting],
  b: [Resting],
  in_the_air: Int,
  has_tosses_left: Bool,
) {
  require are_lookalikes(a, b)
  claim identical(
    look_over(a, in_the_air, has_tosses_left, :wash),
    look_over(b, in_the_air, has_tosses_left, :wash),
  )

  prove as_seen(a, :wash) == as_seen(b, :wash)
}

pub proof fn a_tool_treats_lookalikes_the_same(a: Round, b: Round, tool: Tool, blanket: Blanket) {
  require are_lookalikes(a.ground, b.ground) and a.assay is none and b.assay is none
  claim worked(a, tool, blanket).0 == worked(b, tool, blanket).0
  claim are_lookalikes(worked(a, tool, blanket).1.ground, worked(b, tool, blanket).1.ground)

  prove a.is_over() == b.is_over()

  lookalikes_count_the_same(a.ground, b.ground, tool, blanket)
}

proof fn lookalikes_count_the_same(a: [Resting], b: [Resting], tool: Tool, blanket: Blanket) {
  require are_lookalikes(a, b)
  claim a.count(it => tool.moves(it, blanket)) == b.count(it => tool.moves(it, blanket))
  claim a.count(it => place_at(it.x) == :blanket(blanket))
    == b.count(it => place_at(it.x) == :blanket(blanket))

  if a.size > 0 {
    lookalikes_count_the_same(a[..a.size - 1], b[..b.size - 1], tool, blanket)
  }
}
