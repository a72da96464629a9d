// What's kept of a load or a season between visits, and how play resumes from it.
import json { Json }
import ./dig as digs { Dig }
import ./diggings { Digging }
import ./field { Blanket, place_at }
import ./flight { Aim, opening_aim }
import ./round { tosses_per_load }
import ./season as seasons { Entry, Season }
import ./survey { Survey }
import ./tools { Tool }
import ./trip as trips { Trip }

type Bookmark = fresh(Digging) | half_sorted(Progress) | season(List<Entry>) | workday(Workday)
Bookmark is Json { is_saved = true }

// The positions are in the order of the digging's load. The grains themselves aren't saved, so a
// bookmark can neither change one nor name the minerals that moonlight hides.
data Progress {
  digging: Digging,
  tosses_made: Int where 1 <= it <= tosses_per_load,
  aim: Aim,
  positions: List<Int>,
}

// A season whose day has a half-sorted load, and the tools that have been used on that.
data Workday { entries: List<Entry>, load: Progress, spent: List<Tool> }

// What the player finds on opening the page, or on starting a load.
pub data Opening { trip: Trip, aim: Aim = opening_aim, chosen: Blanket = 1 }

// A round already has each grain where it will land, so a toss that's in the air is saved as over.
pub fn write(trip: Trip, aim: Aim) -> Text { json.encode(Bookmark(trip, aim)) }

fn Bookmark.new(trip: Trip, aim: Aim) -> Bookmark {
  match (trip.season, progress_of(trip.dig, aim)) {
    (none, none) => :fresh(trip.dig.digging)
    (none, some(load)) => :half_sorted(load)
    (some(it), none) => :season(it.entries)
    (some(it), some(load)) => :workday(Workday { entries: it.entries, load, spent: trip.dig.spent })
  }
}

fn progress_of(dig: Dig, aim: Aim) -> Progress? {
  if dig.round.is_over() or dig.round.tosses_made == 0 { return none }
  positions = dig.round.ground.map(resting => resting.x)
  Progress { digging: dig.digging, tosses_made: dig.round.tosses_made, aim, positions }
}

pub fn resume(saved: Str?) -> Opening {
  // No text, however damaged, brings a verdict to be paid for or a toss that's in the air.
  claim result.trip.dig.round.assay is none and result.trip.dig.shower is none

  // Nor does any give all eight tosses for gravel that's been sorted already.
  claim if result.trip.dig.round.tosses_made == 0 { is_fresh(result, result.trip.dig.digging) }

  // After a toss, the chosen blanket is the one that the game would offer.
  claim if result.trip.dig.round.tosses_made > 0 {
    Survey(result.trip.dig).suggestion == result.chosen
  }

  read(saved) else Opening { trip: Trip.single(:flat) }
}

fn read(saved: Str?) -> Opening? {
  match try json.try_decode<Bookmark>(try saved) {
    :fresh(digging) => Opening { trip: Trip.single(digging) }
    :half_sorted(load) => pick_up(load, none, [])
    :season(entries) => Opening { trip: Trip.with_a_fresh_load(try Season.resumed(entries)) }
    :workday(day) => pick_up(day.load, try Season.resumed(day.entries), day.spent)
  }
}

fn pick_up(load: Progress, season: Season?, spent: [Tool]) -> Opening? {
  dig = try Dig.resumed(load.digging, load.positions, load.tosses_made, spent)
  Opening { trip: try Trip.resumed(dig, season), aim: load.aim, chosen: try Survey(dig).suggestion }
}

spec fn is_fresh(opening: Opening, digging: Digging) -> Bool {
  opening.trip.dig.digging == digging
    and opening.trip.dig.round == Dig(digging).round
    and opening.trip.dig.spent.is_empty()
    and opening.aim == Aim { stand: 180, height: 380 }
    and opening.chosen == 1
}

spec fn is_half_sorted(dig: Dig) -> Bool {
  dig.round.tosses_made > 0
    and dig.round.assay is none
    and any resting in dig.round.ground { place_at(resting.x) is :blanket(_) }
}

pub proof fn a_half_sorted_load_comes_back_as_it_was_left(left: Trip, aim: Aim) {
  require is_half_sorted(left.dig)

  spec found = resume(write(left, aim))
  claim found.trip.dig.digging == left.dig.digging and found.aim == aim
  claim found.trip.season == left.season

  // No toss or use of a tool is given back, and no grain is moved, added, lost or changed.
  claim found.trip.dig.round.tosses_made == left.dig.round.tosses_made
  claim found.trip.dig.spent == left.dig.spent
  claim found.trip.dig.round.ground == left.dig.round.ground

  load = progress_of(left.dig, aim) else return
  dig = Dig.resumed(load.digging, load.positions, load.tosses_made, left.dig.spent) else return
  prove dig.round.ground == left.dig.round.ground
  prove not dig.round.is_over()
  prove Trip.resumed(dig, left.season) is not none
  if left.season is some(it) {
    prove Season.resumed(it.entries) == it
  } else {
    prove left.dig.spent.first() is none
  }

  prove json.try_decode<Bookmark>(write(left, aim)) == Bookmark(left, aim)
}

pub proof fn any_other_load_comes_back_fresh_at_its_digging(left: Trip, aim: Aim) {
  require not is_half_sorted(left.dig) and left.season is none
  claim is_fresh(resume(write(left, aim)), left.dig.digging)
}

// No payment, day or purchase is repeated or undone, whenever the player leaves.
pub proof fn a_season_comes_back_with_the_same_account(left: Trip, aim: Aim) {
  spec found = resume(write(left, aim))
  claim found.trip.season == left.season

  // Unless a load was half sorted, that of the day that's under way or comes next lies untouched.
  claim if left.season is some(it) and not is_half_sorted(left.dig) {
    is_fresh(found, seasons.digging_on(it.day()))
  }

  if is_half_sorted(left.dig) {
    a_half_sorted_load_comes_back_as_it_was_left(left, aim)
  } else if left.season is some(season) {
    prove progress_of(left.dig, aim) is none
    prove json.try_decode<Bookmark>(write(left, aim)) == Bookmark.season(season.entries)
    prove Season.resumed(season.entries) == season
  }
}
