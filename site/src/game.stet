// The state of the game that's being played, and the moves that change it.
import random
import storage
import ./rules/best_season as best_seasons { BestSeason }
import ./rules/bookmark { Opening }
import ./rules/diggings { Digging }
import ./rules/field { Blanket }
import ./rules/flight { Aim, Luck }
import ./rules/fortune as fortunes { Fortune }
import ./rules/risk
import ./rules/round { tosses_per_load }
import ./rules/survey as surveys { Survey }
import ./rules/tools { Outcome, Tool }
import ./rules/trip as trips { Trip }
import ./rules/wind
import ./saves { UpToDate }

// What came of the player's last request, for the advice to tell.
pub type News = bought(Tool) | not_sold(Tool) | tried(Tool, Blanket, Outcome)

// The game in play. A new load or another page's game replaces all of it, so nothing carries over.
type Play {
  trip: Trip,
  chosen: Blanket,
  aim: Aim,
  // The last toss's aim, or else the opening one. A tool's use saves this, and not an aim in the
  // making.
  aim_to_save: Aim,
  // While the aim is being dragged, this is what calling that off would put back.
  aim_before_drag: Aim? = none,
  news: News? = none,
}

fn Play.new(take opening: Opening) -> Play {
  Play { trip: opening.trip, chosen: opening.chosen, aim: opening.aim, aim_to_save: opening.aim }
}

var play = Play(bookmark.resume(saves.text))

live trip = @play.trip
pub live chosen = @play.chosen
pub live aim = @play.aim
pub live is_dragging = @play.aim_before_drag is not none
pub live news = @play.news

// The wind's clock, in seconds. It starts anywhere, so that no two visits get the same gusts.
pub var time = F64(Random.below(10_000))

live saved_fortune = storage.slot("fortune", Fortune())
pub live fortune = @saved_fortune.value

live saved_best_season = storage.slot("best_season", BestSeason())
pub live best_season = @saved_best_season.value.purse

pub live season = @trip.season
pub live scene = @trip.scene()
pub live day = @trip.day()
pub live owned_tools = Tool.all.filter(tool => @trip.owns(tool))

live dig = @trip.dig
pub live spent_tools = @dig.spent
pub live digging = @dig.digging
pub live load_size = @digging.load_size()
pub live ground = @dig.ground_as_seen()
pub live report = @dig.report()
pub live wind_speed = wind.to_wind_speed(@digging.weather().speed_at(@time))
pub live tosses_left = @dig.tosses_left()
pub live has_begun = @tosses_left < tosses_per_load
pub live shower = @dig.shower
pub live aloft = @dig.aloft()
pub live survey = Survey(@dig)
pub live chosen_heap = @survey.heaps[@chosen - 1]
pub live mounds = @dig.mounds(@chosen, @aim, @wind_speed)

pub live phase = @dig.phase()
pub live can_choose = @phase is :aiming | :choosing

pub live at_risk = if @phase == :aiming {
  risk.at_risk(@survey.heaps, @chosen, @mounds, @digging.posted)
} else {
  []
}

pub live has_load_to_lose = @has_begun and @phase is not :assayed | :bust
pub live has_season_to_lose = @season?.is_over() == false
pub live has_unsaved_game = (@has_load_to_lose or @has_season_to_lose) and saves.is_missing

// A page that's frozen, or kept for the Back button, hears of no save until it's shown again.
task follow_other_pages {
  loop {
    await Window.wait_for(["storage", "pageshow", "visibilitychange", "focus"])
    catch_up()
  }
}

// Takes up whatever another page has saved, as a reload would.
pub fn catch_up() {
  if saves.look() is not none { return }
  saves.read_again()
  @play = Play(bookmark.resume(saves.text))
}

// Gives none if the move can't go ahead, because the player meant it for a game that another page
// has saved over. This page then catches up instead.
fn begin_move() -> UpToDate? {
  up_to_date = saves.look()
  if up_to_date is none { catch_up() }
  up_to_date
}

pub fn start_load(place: Digging) { start(Trip.single(place)) }
pub fn start_season() { start(Trip.new_season()) }

fn start(take trip: Trip) {
  up_to_date = begin_move() else return
  @play = Play(Opening { trip })
  save(up_to_date)
}

// The day's end has been saved already, as what this leads to.
fn move_on() {
  if begin_move() is none { return }
  @play.trip.move_on()
  @play = Play(Opening { trip: @trip })
}

pub fn buy(tool: Tool) {
  up_to_date = begin_move() else return
  is_sold = @play.trip.buy(tool)
  @play.news = if is_sold { :bought(tool) } else { :not_sold(tool) }
  if is_sold { save(up_to_date) }
}

pub fn pay_fee() {
  up_to_date = begin_move() else return
  if not @play.trip.pay_fee() { return }
  @play.news = none
  save(up_to_date)
}

pub fn choose(blanket: Blanket) {
  if begin_move() is none { return }
  if not @can_choose or @survey.heaps[blanket - 1].count == 0 { return }
  @play.chosen = blanket
  @play.news = none
}

fn take_up_the_offer() {
  @play.chosen = @survey.suggestion else @chosen
  @play.news = none
}

pub fn take_aim(stand: Int, height: Int) {
  if begin_move() is none or @phase != :aiming { return }
  @play.aim = Aim {
    stand: stand.clamp(flight.min_stand, flight.max_stand),
    height: height.clamp(flight.min_height, flight.max_height),
  }
}

pub fn begin_drag() {
  if @phase != :aiming or begin_move() is none { return }
  @play.aim_before_drag = @aim
}

// This keeps the dragged aim.
pub fn end_drag() { @play.aim_before_drag = none }

pub fn call_off_drag() {
  before = @play.aim_before_drag else return
  take_aim(before.stand, before.height)
  end_drag()
}

pub fn toss() {
  up_to_date = begin_move() else return
  if @phase != :aiming { return }
  var rng = random.new(Random.below(1_000_000_000))
  lucks = List.filled_by(@load_size, _ => Luck.draw(edit rng))
  if not @play.trip.toss(@chosen, @aim, @time, lucks) { return }

  // A key may toss while the pointer is held, and letting go mustn't then toss again.
  end_drag()
  @play.aim_to_save = @aim
  @play.news = none
  save(up_to_date)
}

pub fn use_tool(tool: Tool) {
  up_to_date = begin_move() else return

  // A tool may change the chosen blanket, and letting go would then toss one that wasn't meant.
  call_off_drag()
  blanket = @chosen
  outcome = @play.trip.use_tool(tool, blanket)
  if outcome is :moved(_) {
    take_up_the_offer()
    save(up_to_date)
  }

  @play.news = :tried(tool, blanket, outcome)
}

fn sell() {
  up_to_date = begin_move() else return
  if not @play.trip.sell(@chosen) { return }
  @play.news = none
  save(up_to_date)
  assayed = @trip
  if assayed.season is none { @saved_fortune.change(it => it.collect(assayed)) }
}

// A toss, a tool or a sale may finish the season, and the player may then leave before seeing the
// account. So every save looks for that.
fn save(up_to_date: UpToDate) {
  saves.write(bookmark.write(@trip, @play.aim_to_save), up_to_date)
  record_best_season()
}

fn record_best_season() {
  ended = @season else return
  if ended.standing() == :finished { @saved_best_season.change(it => it.record(ended)) }
}

// Does whatever comes next, which is what the big button offers.
pub fn proceed() {
  match @phase {
    :aiming => toss()
    :flying => return
    :choosing => sell()
    :assayed | :bust => if @season is none { start_load(@digging) } else { move_on() }
  }
}

task keep_time {
  var last_frame = await Window.next_frame()
  loop {
    now = await Window.next_frame()

    // A hidden tab gets no frames, so a long gap counts as a short one.
    advance(min(now - last_frame, 250.0) / 1000.0)
    last_frame = now
  }
}

fn advance(seconds: F64) {
  @time += seconds
  if @phase != :flying { return }
  @play.trip.let_fall(seconds)
  if @phase != :flying { take_up_the_offer() }
}
