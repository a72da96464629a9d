// Whatever is under way: a single load, or a season with its day's load.
import ./conservation
import ./dig as digs { Dig }
import ./diggings { Digging }
import ./field { Blanket }
import ./flight { Aim, Luck }
import ./season as seasons { Day, Deal, Entry, Season, day_at, digging_on, fee_on }
import ./tools { Outcome, Tool }

pub type Trip { pub readonly dig: Dig, pub readonly season: Season? = none }
  claim if @season is some(it) { are_in_step(it, @dig) }
  claim every tool in @dig.spent { @season is some(it) and it.owns(tool) }
  claim every method { goes_on_from(old self, self) }

// No move undoes an entry or makes two. The only pay is for a load that this move has ended, so
// with `are_in_step`, every day's pay in an account was the assayer's.
spec fn goes_on_from(before: Trip, after: Trip) -> Bool {
  was = before.season else return after.season is none
  now = after.season else return false
  if now.entries == was.entries { return true }
  latest = now.entries.last() else return false
  now.entries == was.entries + [latest]
    and not before.dig.round.is_over()
    and (latest.deal is :pay(_)) == after.dig.round.is_over()
}

// A day ends just when its load does, with what the assayer paid for it. Until the player moves on,
// that load stays in view. The next then lies untouched until its fee is paid.
spec fn are_in_step(season: Season, dig: Dig) -> Bool {
  if dig.round.is_over() {
    pay = if dig.round.assay?.verdict is some(:paid(dollars)) { dollars } else { 0 }
    season.entries.last() == Entry { day: day_at(dig.digging), deal: :pay(pay) }
  } else {
    dig.digging == digging_on(season.day())
      and (season.standing() is :at_work(_) or dig.round.tosses_made == 0)
  }
}

pub fn Trip.single(digging: Digging) -> Trip { Trip { dig: Dig(digging) } }
pub fn Trip.new_season() -> Trip { Trip.with_a_fresh_load(Season()) }

internal fn Trip.with_a_fresh_load(season: Season) -> Trip {
  Trip { dig: Dig(digging_on(season.day())), season }
}

// It's none unless the season could be at work on that load, with the tools that it has spent.
internal fn Trip.resumed(dig: Dig, season: Season?) -> Trip? {
  if dig.round.is_over() or dig.spent.any(tool => season?.owns(tool) != true) { return none }
  if season is some(it) and it.standing() != :at_work(day_at(dig.digging)) { return none }
  Trip { dig, season }
}

pub fn Trip.day(self) -> Day { day_at(@dig.digging) }
pub fn Trip.owns(self, tool: Tool) -> Bool { @season?.owns(tool) == true }

pub type Scene = store | camp | account

pub fn Trip.scene(self) -> Scene {
  season = @season else return :camp
  if @dig.round.is_over() { return :camp }
  match season.standing() {
    :morning(_) => :store
    :at_work(_) => :camp
    :broke(_) | :finished => :account
  }
}

pub fn Trip.buy(edit self, tool: Tool) -> Bool {
  claim result
    == (old @scene() == :store
      and not (old self).owns(tool)
      and purse_of(old self) - tool.price >= fee_on(old @day()))
  claim if result {
    purse_of(self) == purse_of(old self) - tool.price and @owns(tool) and @scene() == :store
  } else {
    identical(self, old self)
  }

  enter(edit @season, @dig, :tool(tool))
}

pub fn Trip.pay_fee(edit self) -> Bool {
  claim result == (old @scene() == :store)
  claim if result {
    purse_of(self) == purse_of(old self) - fee_on(@day()) and @scene() == :camp
  } else {
    identical(self, old self)
  }

  enter(edit @season, @dig, :fee)
}

spec fn purse_of(trip: Trip) -> Int { trip.season?.purse else 0 }

// A toss counts once it's thrown, so one that will lose every grain ends the day at once.
pub fn Trip.toss(edit self, blanket: Blanket, aim: Aim, time: F64, lucks: [Luck]) -> Bool {
  require lucks.size == @dig.round.load.size

  // Nothing is tossed before the fee is paid, or once the season is over.
  claim if old @scene() == :camp {
    identical((result, @dig), tossed(old @dig, blanket, aim, time, lucks))
  } else {
    not result and identical(self, old self)
  }

  if @scene() != :camp or not @dig.toss(blanket, aim, time, lucks) { return false }
  settle(edit @season, @dig)
  true
}

// Only the claim above uses this. A claim can't call Dig.toss itself, since that edits the dig.
fn tossed(take dig: Dig, blanket: Blanket, aim: Aim, time: F64, lucks: [Luck]) -> (Bool, Dig) {
  is_thrown = dig.toss(blanket, aim, time, lucks)
  (is_thrown, dig)
}

pub fn Trip.let_fall(edit self, seconds: F64) {
  claim @season == old @season and identical(@dig, fallen(old @dig, seconds))

  @dig.let_fall(seconds)
}

// Only the claim above uses this. A claim can't call Dig.let_fall itself, since that edits the dig.
fn fallen(take dig: Dig, seconds: F64) -> Dig {
  dig.let_fall(seconds)
  dig
}

pub fn Trip.use_tool(edit self, tool: Tool, blanket: Blanket) -> Outcome {
  // A tool that's owned works once a day, whenever a blanket can be chosen.
  spec is_at_hand = (old self).owns(tool) and not (old @dig).spent.has(tool)
  claim if is_at_hand and old @scene() == :camp and (old @dig).phase() is :aiming | :choosing {
    (result, @dig.round) == digs.worked(old @dig.round, tool, blanket)
  } else {
    result is :refused(_)
  }

  claim if result is :moved(_) {
    @dig.spent == old @dig.spent + [tool]
  } else {
    identical(self, old self)
  }

  if not @owns(tool) { return :refused(:not_owned) }
  if @scene() != :camp { return :refused(:day_is_over) }
  outcome = @dig.use_tool(tool, blanket)
  if outcome is :moved(_) { settle(edit @season, @dig) }
  outcome
}

pub fn Trip.sell(edit self, blanket: Blanket) -> Bool {
  claim result == ((old @dig).phase() == :choosing)
  claim if result { @dig.round.assay?.blanket == blanket } else { identical(self, old self) }
  claim @dig.round.ground == old @dig.round.ground

  if @dig.phase() != :choosing or not @dig.send_to_assayer(blanket) { return false }

  // So the account never refuses the assayer's pay as too much.
  proof conservation.no_blanket_has_more_gold_than_its_load(
    @dig.round.ground, @dig.round.load, blanket,
  )
  settle(edit @season, @dig)
  true
}

// Ends the day if its load is over. A rejection or a bust pays nothing.
fn settle(edit season: Season?, dig: Dig) {
  if dig.round.is_over() {
    _ = enter(edit season, dig, :pay(dig.round.assay?.verdict.dollars() else 0))
  }
}

fn enter(edit season: Season?, dig: Dig, deal: Deal) -> Bool {
  if edit season is some(it) { it.enter(Entry { day: day_at(dig.digging), deal }) } else { false }
}

// Leaves a season's finished load for the next morning, or for the account.
pub fn Trip.move_on(edit self) {
  claim @season == old @season
  claim if @season is some(it) and (old @dig).round.is_over() {
    @day() == it.day()
      and @dig.spent.is_empty()
      and @scene() == if it.is_over() { :account } else { :store }
  } else {
    identical(self, old self)
  }

  if @season is some(it) and @dig.round.is_over() { @dig = Dig(digging_on(it.day())) }
}
