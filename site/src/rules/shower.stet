// The grains of one toss on their way through the air. The round has already settled where each
// will land, and this only fills in the journey.
import ./field { Blanket, place_at }
import ./flight { Aim, Luck, heft }
import ./round { Resting }
import ./wind { hang_seconds, windup_seconds }

// How far above the ground the gravel leaves the shovel, in centimeters.
pub const shovel_height = 105.0

pub data Point { x: F64, altitude: F64 }

// One grain's flight. `index` is its position in the load, and times are seconds into the toss.
pub data Arc { index: Size, from_x: F64, to_x: F64, peak: F64, peaks_at: F64, lands_at: F64 }

pub type Shower { pub readonly arcs: List<Arc>, pub readonly seconds: F64 = 0.0 }
  // The arcs are in the load's order, so no grain has two.
  claim every later in 0..@arcs.size {
    every earlier in 0..later { @arcs[earlier].index < @arcs[later].index }
  }

pub fn Shower.new(
  before: [Resting],
  after: [Resting],
  blanket: Blanket,
  aim: Aim,
  lucks: [Luck],
) -> Shower {
  // Only the thrown blanket's grains fly, and each is headed for where the round put it.
  claim every arc in result.arcs {
    arc.index < min(before.size, after.size)
      and place_at(before[arc.index].x) == :blanket(blanket)
      and identical(arc.to_x, F64(after[arc.index].x))
  }

  claim result.arcs.size == before.count(resting => place_at(resting.x) == :blanket(blanket))

  var arcs = List<Arc>()
  for index, resting in before {
    if place_at(resting.x) == :blanket(blanket) {
      arcs.push(arc_to(index, after[index], aim, lucks[index]))
    }
  }

  Shower { arcs }
}

// A light grain sinks slowly, so the gold is down while the dust still hangs in the air.
fn arc_to(index: Size, end: Resting, aim: Aim, luck: Luck) -> Arc {
  hang = hang_seconds(aim.height)
  lightness = 4.0 * F64(luck.tumble) / F64(heft(end.grain) + 150)
  lift = 0.8 + 0.26 * F64(index * 37 % 101) / 100.0
  peaks_at = windup_seconds + 0.36 * hang * lift
  Arc {
    index,
    from_x: F64(aim.stand) + F64(luck.scatter) / 5.0,
    to_x: F64(end.x),
    peak: shovel_height + F64(aim.height) * lift,
    peaks_at,
    lands_at: peaks_at + hang * (0.26 + 0.26 * lightness),
  }
}

// It's none while the grain is on the shovel, and once it has landed.
pub fn Arc.point_at(self, seconds: F64) -> Point? {
  if not (windup_seconds <= seconds < @lands_at) { return none }
  progress = (seconds - windup_seconds) / (@lands_at - windup_seconds)
  altitude = if seconds < @peaks_at {
    @peak - (@peak - shovel_height) * ((@peaks_at - seconds) / (@peaks_at - windup_seconds)).powi(2)
  } else {
    @peak * (1.0 - ((seconds - @peaks_at) / (@lands_at - @peaks_at)).pow(1.8))
  }

  Point { x: @from_x + (@to_x - @from_x) * progress.pow(1.35), altitude }
}

pub fn Shower.advance(edit self, seconds: F64) { @seconds += seconds }
pub fn Shower.aloft_count(self) -> Int { @arcs.count(arc => @seconds < arc.lands_at) }

// For each grain of the load, whether it has yet to come down.
pub fn Shower.aloft(self, load_size: Size) -> List<Bool> {
  claim result.size == load_size and result.count(is_aloft => is_aloft) == @aloft_count()
  claim every i, is_aloft in result {
    is_aloft == any arc in @arcs { arc.index == i and @seconds < arc.lands_at }
  }

  var aloft = List.filled(load_size, false)
  for arc in @arcs { aloft[arc.index] = @seconds < arc.lands_at }

  aloft
}
