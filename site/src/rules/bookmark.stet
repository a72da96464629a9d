// What's kept of a load between visits, and how play resumes from it.
import json { Json }
import ./dig as digs { Dig }
import ./diggings { Digging }
import ./field { Blanket, place_at }
import ./flight { Aim, opening_aim }
import ./round { tosses_per_load }
import ./survey { Survey }

type Bookmark = fresh(Digging) | half_sorted(Progress)
Bookmark is Json { is_saved = true }

// The positions are in the order of the digging's load. The grains themselves aren't saved, so a
// bookmark can neither change one nor name the minerals that moonlight hides.
data Progress {
  digging: Digging,
  tosses_made: Int where 1 <= it <= tosses_per_load,
  aim: Aim,
  positions: List<Int>,
}

// What the player finds on opening the page.
pub data Opening { dig: Dig, aim: Aim = opening_aim, chosen: Blanket = 1 }

// A round already has each grain where it will land, so a toss that's in the air is saved as over.
pub fn write(dig: Dig, aim: Aim) -> Text { json.encode(Bookmark(dig, aim)) }

fn Bookmark.new(dig: Dig, aim: Aim) -> Bookmark {
  is_over = dig.round.assay is not none or dig.round.is_all_lost()
  if is_over or dig.round.tosses_made == 0 { return :fresh(dig.digging) }
  positions = dig.round.ground.map(resting => resting.x)
  :half_sorted(Progress {
    digging: dig.digging,
    tosses_made: dig.round.tosses_made,
    aim,
    positions,
  })
}

pub fn resume(saved: Str?) -> Opening {
  // No text, however damaged, brings a verdict to be paid for or a toss that's in the air.
  claim result.dig.round.assay is none and result.dig.shower is none

  // Nor does any give all eight tosses for gravel that's been sorted already.
  claim if result.dig.round.tosses_made == 0 { is_fresh(result, result.dig.digging) }

  // After a toss, the chosen blanket is the one that the game would offer.
  claim if result.dig.round.tosses_made > 0 { Survey(result.dig).suggestion == result.chosen }

  read(saved) else Opening { dig: Dig(:flat) }
}

fn read(saved: Str?) -> Opening? {
  match try json.try_decode<Bookmark>(try saved) {
    :fresh(digging) => Opening { dig: Dig(digging) }
    :half_sorted(progress) => {
      dig = try Dig.resumed(progress.digging, progress.positions, progress.tosses_made)

      // A bust is saved as a fresh load, so one with no blanket to offer is damaged.
      Opening { dig, aim: progress.aim, chosen: try Survey(dig).suggestion }
    }
  }
}

spec fn is_fresh(opening: Opening, digging: Digging) -> Bool {
  opening.dig.digging == digging
    and opening.dig.round == Dig(digging).round
    and opening.aim == Aim { stand: 180, height: 380 }
    and opening.chosen == 1
}

spec fn is_half_sorted(dig: Dig) -> Bool {
  dig.round.tosses_made > 0
    and dig.round.assay is none
    and any resting in dig.round.ground { place_at(resting.x) is :blanket(_) }
}

pub proof fn a_half_sorted_load_comes_back_as_it_was_left(left: Dig, aim: Aim) {
  require is_half_sorted(left)

  spec found = resume(write(left, aim))
  claim found.dig.digging == left.digging and found.aim == aim

  // No toss is given back, and no grain is moved, added, lost or changed.
  claim found.dig.round.tosses_made == left.round.tosses_made
  claim found.dig.round.ground == left.round.ground
}

pub proof fn any_other_load_comes_back_fresh_at_its_digging(left: Dig, aim: Aim) {
  require not is_half_sorted(left)
  claim is_fresh(resume(write(left, aim)), left.digging)
}
