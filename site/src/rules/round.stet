// One load of gravel, from the first toss to the assay.
import ./assay { PostedPurity, Verdict }
import ./field { Blanket, Place, place_at }
import ./flight { Aim, Luck, WindSpeed, landing }
import ./grains { Grain }
import ./tools { Outcome, Tool }

pub const tosses_per_load = 8

pub type TossCount = Int where 0 <= it <= tosses_per_load

// A grain, and where it lies.
pub data Resting { grain: Grain, x: Int }

pub data Assay { blanket: Blanket, verdict: Verdict }

// Other files can't write these fields, so no handler can break the claims.
pub type Round {
  pub readonly load: List<Grain>,
  pub readonly posted: PostedPurity,
  pub readonly ground: List<Resting>,
  pub readonly tosses_made: TossCount = 0,
  pub readonly assay: Assay? = none,
}
  // Every grain of the starting load is somewhere, with the mineral and the size that it began
  // with.
  claim @ground.size == @load.size
  claim every i in 0..@load.size { @ground[i].grain == @load[i] }
  // Nothing is assayed until eight tosses have been made.
  claim @assay is none or @tosses_made == 8
  // A verdict is always the one that its blanket deserves.
  claim if @assay is some(report) { is_fair(report, @ground, @posted) }

// This weighs the ground for itself, so that a slip in the assayer's helpers can't hide in it.
pub spec fn is_fair(report: Assay, ground: [Resting], posted: Int) -> Bool {
  (gold, total) = (gold_on(ground, report.blanket), weight_on(ground, report.blanket))
  is_pure_enough = total > 0 and gold * 100 >= posted * total
  match report.verdict {
    :paid(dollars) => is_pure_enough and dollars == gold / 10_000
    :rejected => not is_pure_enough
  }
}

pub spec fn gold_on(ground: [Resting], blanket: Blanket) -> Int {
  ground.sum(resting => {
    is_counted = place_at(resting.x) == :blanket(blanket) and resting.grain.mineral == :gold
    if is_counted { resting.grain.weight() } else { 0 }
  })
}

pub spec fn weight_on(ground: [Resting], blanket: Blanket) -> Int {
  ground.sum(resting => if place_at(resting.x) == :blanket(blanket) {
    resting.grain.weight()
  } else {
    0
  })
}

// The load starts in a heap in the middle of the first blanket.
pub fn Round.new(load: [Grain], posted: PostedPurity) -> Round {
  claim result.load == load and result.posted == posted and result.tosses_made == 0
  claim every resting in result.ground { place_at(resting.x) == :blanket(1) }

  ground = List.filled_by(load.size, i => Resting {
    grain: load[i],
    x: field.row_start + 35 + i * 7 % 41 + i * 18 % 43,
  })

  Round { load, posted, ground }
}

// A round that's under way, with a position for each grain of the load.
internal fn Round.resumed(
  load: [Grain],
  posted: PostedPurity,
  positions: [Int],
  tosses_made: TossCount,
) -> Round? {
  if positions.size != load.size { return none }
  ground = List.filled_by(load.size, i => Resting { grain: load[i], x: positions[i] })
  Round { load, posted, ground, tosses_made }
}

pub fn grains_at(ground: [Resting], place: Place) -> List<Grain> {
  ground.filter(resting => place_at(resting.x) == place).map(resting => resting.grain)
}

pub fn Round.has_grains_on(self, blanket: Blanket) -> Bool {
  claim result == any resting in @ground {
    0 <= resting.x - field.left_edge(blanket) < field.blanket_width
  }

  @ground.any(resting => place_at(resting.x) == :blanket(blanket))
}

pub fn Round.is_all_lost(self) -> Bool { @ground.all(resting => place_at(resting.x) == :desert) }

pub fn Round.is_over(self) -> Bool { @assay is not none or @is_all_lost() }

// Throws all that's on a blanket, with a Luck for each grain of the load. Returns false if it
// can't.
pub fn Round.toss(edit self, blanket: Blanket, aim: Aim, wind: WindSpeed, lucks: [Luck]) -> Bool {
  require lucks.size == @load.size
  claim result == (old @tosses_made < 8 and old @has_grains_on(blanket))
  claim if not result { identical(self, old self) }
  claim if result { @tosses_made == old @tosses_made + 1 }
  claim @load == old @load and @posted == old @posted and @assay == old @assay

  // Each grain on that blanket lands where the wind takes it, and no other grain stirs.
  claim every i, before in old @ground {
    is_thrown = result and place_at(before.x) == :blanket(blanket)
    @ground[i].x == if is_thrown { landing(before.grain, aim, wind, lucks[i]) } else { before.x }
  }

  if @tosses_made == tosses_per_load or not @has_grains_on(blanket) { return false }
  for i, edit resting in @ground {
    if place_at(resting.x) == :blanket(blanket) {
      resting.x = landing(resting.grain, aim, wind, lucks[i])
    }
  }

  @tosses_made += 1
  true
}

// Whether a tool's rule names a grain.
spec fn is_named(tool: Tool, blanket: Blanket, resting: Resting) -> Bool {
  match tool {
    :broom => place_at(resting.x) == :blanket(blanket)
    :screen => place_at(resting.x) == :blanket(blanket) and resting.grain.size > 45
  }
}

pub fn Round.use_tool(edit self, tool: Tool, blanket: Blanket) -> Outcome {
  spec named = (old @ground).count(resting => is_named(tool, blanket, resting))
  spec is_within_reach = match tool {
    :broom => blanket > 1
    :screen => grains_at(old @ground, :blanket(blanket)).size <= 300
  }

  claim (result is :moved(_)) == (old @assay is none and is_within_reach and named > 0)
  claim if result is :moved(count) { count == named } else { identical(self, old self) }
  claim identical(self, Round { ..old self, ground: @ground })

  // The grains that its rule names go one blanket to the left, or to a part of the desert that's in
  // the picture. No other grain stirs.
  claim every i, before in old @ground {
    x = @ground[i].x
    if result is :refused(_) or not is_named(tool, blanket, before) {
      x == before.x
    } else if tool == :broom {
      place_at(x) is :blanket(left) and left == blanket - 1
    } else {
      place_at(x) == :desert and 0 < x < field.camp_width
    }
  }

  // These carry the proof in moonlight.stet, that no mineral has a say in what's told or seen.
  claim result
    == if old @is_over() { :refused(:day_is_over) } else { tool.outcome_on(old @ground, blanket) }
  claim every i, before in old @ground {
    if result is :moved(_) and is_named(tool, blanket, before) {
      @ground[i].x == tool.destination(before.x, blanket)
    }
  }

  if @is_over() { return :refused(:day_is_over) }
  outcome = tool.outcome_on(@ground, blanket)
  if outcome is :refused(_) { return outcome }
  for edit resting in @ground {
    if tool.moves(resting, blanket) { resting.x = tool.destination(resting.x, blanket) }
  }

  outcome
}

// Returns false if there are tosses still to make, or if a blanket has gone already.
pub fn Round.send_to_assayer(edit self, blanket: Blanket) -> Bool {
  claim result == (old @tosses_made == 8 and old @assay is none)
  claim identical(self, Round { ..old self, assay: @assay })
  claim if not result { @assay == old @assay }
  claim if result {
    @assay
      == Assay { blanket, verdict: assay.judge(grains_at(@ground, :blanket(blanket)), @posted) }
  }

  if @tosses_made < tosses_per_load or @assay is not none { return false }
  verdict = assay.judge(grains_at(@ground, :blanket(blanket)), @posted)
  @assay = Assay { blanket, verdict }
  true
}
