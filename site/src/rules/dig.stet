// A day's work: a round, the digging that its load came from, and any toss that's in the air.
import ./diggings { Digging }
import ./field { Blanket, Place, place_at }
import ./flight { Aim, Luck, WindSpeed }
import ./forecast { Mound }
import ./grains { Grain }
import ./round { Assay, Resting, Round, TossCount, grains_at, tosses_per_load }
import ./shower as showers { Shower }
import ./tools { Outcome, Tool }

pub type Dig {
  pub readonly digging: Digging,
  // This tells gold from pyrite, so the page can only see it through the functions in this folder.
  internal readonly round: Round,
  pub readonly shower: Shower? = none,
  // The tools that have been used on this load.
  pub readonly spent: List<Tool> = [],
}
  // The round in play has the load and the posted purity of the digging that's named.
  claim @round.load == @digging.load() and @round.posted == @digging.posted
  // Nothing is assayed while it's in the air.
  claim @shower is none or @round.assay is none
  claim not has_repeats(@spent)
  claim @round.tosses_made > 0 or not @round.is_over()
  // No tool works on the starting heap, so a load that hasn't been tossed can be saved as fresh.
  claim if @round.tosses_made == 0 {
    @round == Round(@digging.load(), @digging.posted) and @spent.is_empty() and @shower is none
  }
  claim every method { @digging == old @digging }
  claim every method except [use_tool] { @spent == old @spent }

pub fn Dig.new(digging: Digging) -> Dig {
  claim result.digging == digging and result.round == Round(digging.load(), digging.posted)
  claim result.shower is none and result.spent.is_empty()

  Dig { digging, round: Round(digging.load(), digging.posted) }
}

internal fn Dig.resumed(
  digging: Digging,
  positions: [Int],
  tosses_made: TossCount,
  spent: [Tool] = [],
) -> Dig? {
  require tosses_made > 0

  if has_repeats(spent) { return none }
  Dig {
    digging,
    round: try Round.resumed(digging.load(), digging.posted, positions, tosses_made),
    spent,
  }
}

fn has_repeats(spent: [Tool]) -> Bool { Tool.all.any(tool => spent.count(it => it == tool) > 1) }

pub fn Dig.tosses_left(self) -> Int { tosses_per_load - @round.tosses_made }

// Throws a blanket at `time` on the wind's clock. Returns false if it can't.
pub fn Dig.toss(edit self, blanket: Blanket, aim: Aim, time: F64, lucks: [Luck]) -> Bool {
  require lucks.size == @round.load.size
  spec wind = (old @digging).weather().during_toss(time, aim.height)
  claim if old @shower is none {
    (result, @round) == tossed(old @round, blanket, aim, wind, lucks)
  } else {
    not result
  }

  claim if result { @shower is not none } else { identical(self, old self) }

  // The grains that take to the air are those that lay on that blanket.
  claim if result and @shower is some(flying) {
    lay = old @round.ground
    flying.arcs.size == grains_at(lay, :blanket(blanket)).size and every arc in flying.arcs {
      arc.index < lay.size and place_at(lay[arc.index].x) == :blanket(blanket)
    }
  }

  // Each sets out now, for the place where it will be counted.
  claim if result and @shower is some(flying) {
    flying.seconds == 0.0
      and every arc in flying.arcs { identical(arc.to_x, F64(@round.ground[arc.index].x)) }
  }

  if @shower is not none { return false }
  before = @round.ground
  if not @round.toss(blanket, aim, @digging.weather().during_toss(time, aim.height), lucks) {
    return false
  }

  @shower = Shower(before, @round.ground, blanket, aim, lucks)
  true
}

// A claim can't call Round.toss itself, since that edits the round.
fn tossed(
  take round: Round,
  blanket: Blanket,
  aim: Aim,
  wind: WindSpeed,
  lucks: [Luck],
) -> (Bool, Round) {
  is_thrown = round.toss(blanket, aim, wind, lucks)
  (is_thrown, round)
}

pub fn Dig.let_fall(edit self, seconds: F64) {
  claim @round == old @round

  // The shower ends just when its last grain is down.
  claim if old @shower is some(was) {
    (@shower is not none) == any arc in was.arcs { was.seconds + seconds < arc.lands_at }
  } else {
    @shower is none
  }

  claim if old @shower is some(was) and @shower is some(now) {
    identical(now.arcs, was.arcs) and identical(now.seconds, was.seconds + seconds)
  }

  if edit @shower is some(falling) { falling.advance(seconds) }
  if @shower?.aloft_count() == 0 { @shower = none }
}

// For each grain of the load, whether it has yet to come down.
pub fn Dig.aloft(self) -> List<Bool> {
  claim result.size == @round.ground.size
  claim every i, is_aloft in result {
    is_aloft
      == (@shower is some(flying)
        and any arc in flying.arcs { arc.index == i and flying.seconds < arc.lands_at })
  }

  @shower?.aloft(@round.load.size) else List.filled(@round.load.size, false)
}

// Only a season knows who owns a tool, so the page can't call this.
internal fn Dig.use_tool(edit self, tool: Tool, blanket: Blanket) -> Outcome {
  // A tool works once on a load, and only while the grains are down.
  claim if old @shower is none and not (old @spent).has(tool) {
    (result, @round) == worked(old @round, tool, blanket)
  } else {
    result is :refused(_)
  }

  claim if result is :moved(_) {
    @spent == old @spent + [tool] and @shower is none
  } else {
    identical(self, old self)
  }

  if @shower is not none { return :refused(:in_the_air) }
  if @spent.has(tool) { return :refused(:spent) }
  outcome = @round.use_tool(tool, blanket)
  if outcome is :moved(_) { @spent.push(tool) }
  outcome
}

// This is to Round.use_tool as `tossed` is to Round.toss.
internal fn worked(take round: Round, tool: Tool, blanket: Blanket) -> (Outcome, Round) {
  outcome = round.use_tool(tool, blanket)
  (outcome, round)
}

pub fn Dig.send_to_assayer(edit self, blanket: Blanket) -> Bool {
  claim result == (old @round.tosses_made == 8 and old @round.assay is none and old @shower is none)
  claim if result { @round.assay?.blanket == blanket } else { identical(self, old self) }
  claim @round.ground == old @round.ground

  @shower is none and @round.send_to_assayer(blanket)
}

// Where each grain lies or will land, and what the prospector takes it for.
pub fn Dig.ground_as_seen(self) -> List<Resting> {
  claim result.size == @round.ground.size
  claim every i, truth in @round.ground {
    is_disguised = @digging == :wash and truth.grain.mineral == :pyrite
    result[i].x == truth.x
      and result[i].grain.size == truth.grain.size
      and result[i].grain.mineral == if is_disguised { :gold } else { truth.grain.mineral }
  }

  as_seen(@round.ground, @digging)
}

internal fn as_seen(ground: [Resting], digging: Digging) -> List<Resting> {
  claim digging == :wash or result == ground
  claim every place: Place {
    grains_at(result, place).size == grains_at(ground, place).size
  }

  ground.map(it => Resting { ..it, grain: digging.looks_like(it.grain) })
}

pub fn Dig.mounds(self, blanket: Blanket, aim: Aim, wind: WindSpeed) -> List<Mound> {
  forecast.mounds(grains_at(@round.ground, :blanket(blanket)), aim, wind, @digging)
}

// A verdict, and what its blanket's grains really are.
pub data Report { assay: Assay, sample: List<Grain> }

pub fn Dig.report(self) -> Report? {
  claim result?.assay == @round.assay
  claim if result is some(it) {
    it.sample == grains_at(@round.ground, :blanket(it.assay.blanket))
  }

  assay = try @round.assay
  Report { assay, sample: grains_at(@round.ground, :blanket(assay.blanket)) }
}

pub type Phase = aiming | flying | choosing | assayed | bust

pub fn Dig.phase(self) -> Phase {
  spec is_waiting = @shower is none and @round.assay is none
  spec has_gravel = any resting in @round.ground { place_at(resting.x) is :blanket(_) }

  // A round ends with no assay just when every grain is lost. Otherwise there's a move to make.
  claim (result == :bust) == (is_waiting and not has_gravel)
  claim (result == :aiming) == (is_waiting and has_gravel and @round.tosses_made < 8)
  claim (result == :choosing) == (is_waiting and has_gravel and @round.tosses_made == 8)
  claim (result == :assayed) == (@round.assay is not none)

  if @shower is not none {
    :flying
  } else if @round.assay is not none {
    :assayed
  } else if @round.is_all_lost() {
    :bust
  } else if @round.tosses_made == tosses_per_load {
    :choosing
  } else {
    :aiming
  }
}
