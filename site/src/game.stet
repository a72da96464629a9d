// The state of the game that's being played, and the moves that change it.
import random
import storage
import ./rules/dig as digs { Dig }
import ./rules/diggings { Digging }
import ./rules/field { Blanket }
import ./rules/flight { Aim, Luck }
import ./rules/forecast
import ./rules/fortune as fortunes { Fortune }
import ./rules/round as rounds { grains_at, tosses_per_load }
import ./rules/shower as showers { Shower }
import ./rules/tally
import ./rules/wind

const first_aim = Aim { stand: 180, height: 380 }

// A round is bust if every grain is lost before the assay.
pub type Phase = aiming | flying | choosing | assayed | bust

var dig = Dig(:flat)
pub var chosen: Blanket = 1
pub var aim = first_aim
pub var shower: Shower? = none

// The wind's clock, in seconds. It starts anywhere, so that no two visits get the same gusts.
pub var time = F64(Random.below(10_000))

live saved_fortune = storage.slot("fortune", Fortune())
pub live fortune = @saved_fortune.value

pub live digging = @dig.digging
pub live round = @dig.round
pub live wind_speed = wind.to_wind_speed(@digging.weather().speed_at(@time))
pub live tosses_left = tosses_per_load - @round.tosses_made
pub live aloft = @shower?.aloft(@round.load.size) else List.filled(@round.load.size, false)
live seen = tally.landed(@round.ground, @aloft)
pub live tallies = tally.of_each_blanket(@seen, @round.posted)
pub live chosen_tally = @tallies[@chosen - 1]
pub live lost = grains_at(@seen, :desert)
live shovelful = grains_at(@round.ground, :blanket(@chosen))
pub live mounds = forecast.mounds(@shovelful, @aim, @wind_speed, @digging)

pub live phase: Phase = if @shower is not none {
  :flying
} else if @round.assay is not none {
  :assayed
} else if @lost.size == @round.load.size {
  :bust
} else if @tosses_left == 0 {
  :choosing
} else {
  :aiming
}

pub live can_choose = @phase is :aiming | :choosing

pub fn start(place: Digging) {
  @dig = Dig(place)
  @chosen = 1
  @aim = first_aim
  @shower = none
}

pub fn choose(blanket: Blanket) {
  if @can_choose and @round.has_grains_on(blanket) { @chosen = blanket }
}

pub fn take_aim(stand: Int, height: Int) {
  if @phase != :aiming { return }
  @aim = Aim {
    stand: stand.clamp(flight.min_stand, flight.max_stand),
    height: height.clamp(flight.min_height, flight.max_height),
  }
}

pub fn toss() {
  if @phase != :aiming { return }
  var rng = random.new(Random.below(1_000_000_000))
  lucks = @round.load.map(_ => Luck.draw(edit rng))
  before = @round.ground
  if @dig.toss(@chosen, @aim, @time, lucks) {
    @shower = Shower(before, @round.ground, @chosen, @aim, lucks)
  }
}

fn sell() {
  if not @dig.send_to_assayer(@chosen) { return }
  assayed = @dig
  @saved_fortune.change(it => it.collect(assayed))
}

// Does whatever comes next, which is what the big button offers.
pub fn proceed() {
  match @phase {
    :aiming => toss()
    :flying => return
    :choosing => sell()
    :assayed | :bust => start(@digging)
  }
}

task keep_time {
  var last_frame = await Window.next_frame()
  loop {
    now = await Window.next_frame()

    // A hidden tab gets no frames, so a long gap counts as a short one.
    advance(min(now - last_frame, 250.0) / 1000.0)
    last_frame = now
  }
}

fn advance(seconds: F64) {
  @time += seconds
  if edit @shower is some(falling) { falling.advance(seconds) }
  if @shower?.aloft_count() == 0 {
    @shower = none
    @chosen = suggestion() else @chosen
  }
}

fn suggestion() -> Blanket? {
  if @digging.is_dark() { return tally.suggest_in_the_dark(@tallies, @tosses_left > 0) }
  tally.suggest(@tallies, @tosses_left > 0)
}
