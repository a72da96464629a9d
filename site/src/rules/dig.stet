// A day's work: a round, tied to the digging that its load came from.
import ./diggings { Digging }
import ./field { Blanket }
import ./flight { Aim, Luck, WindSpeed }
import ./round { Round }

pub type Dig { pub readonly digging: Digging, pub readonly round: Round }
  // The round in play has the load and the posted purity of the digging that's named.
  claim @round.load == @digging.load() and @round.posted == @digging.posted
  claim every method { @digging == old @digging }

pub fn Dig.new(digging: Digging) -> Dig {
  claim result.digging == digging and result.round == Round(digging.load(), digging.posted)

  Dig { digging, round: Round(digging.load(), digging.posted) }
}

// Throws a blanket at `time` on the wind's clock. Returns false if it can't.
pub fn Dig.toss(edit self, blanket: Blanket, aim: Aim, time: F64, lucks: [Luck]) -> Bool {
  require lucks.size == @round.load.size
  spec wind = (old @digging).weather().during_toss(time, aim.height)
  claim (result, @round) == tossed(old @round, blanket, aim, wind, lucks)

  @round.toss(blanket, aim, @digging.weather().during_toss(time, aim.height), lucks)
}

// A claim can't call Round.toss itself, since that edits the round.
fn tossed(
  take round: Round,
  blanket: Blanket,
  aim: Aim,
  wind: WindSpeed,
  lucks: [Luck],
) -> (Bool, Round) {
  is_thrown = round.toss(blanket, aim, wind, lucks)
  (is_thrown, round)
}

pub fn Dig.send_to_assayer(edit self, blanket: Blanket) -> Bool {
  claim result == (old @round.tosses_made == 8 and old @round.assay is none)
  claim if result { @round.assay?.blanket == blanket } else { identical(self, old self) }
  claim @round.ground == old @round.ground

  @round.send_to_assayer(blanket)
}
