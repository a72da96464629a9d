// The highest final purse after all five days. It's kept apart from the season that's under way.
import json { Json }
import ./season { Season }

type Purse = Int where it >= 0

pub type BestSeason { pub readonly purse: Purse? = none }
  // Nothing lowers it.
  claim every method {
    if old @purse is some(was) { @purse is some(now) and now >= was }
  }

pub BestSeason is Json

pub fn BestSeason.new() -> BestSeason { BestSeason {} }

pub fn BestSeason.record(edit self, season: Season) {
  // A season that's broke or still under way doesn't count, however much it has.
  proved require season.standing() == :finished
  claim @purse == max((old @purse) else 0, season.purse)

  if @purse is some(best) and best >= season.purse { return }
  @purse = season.purse
}
