// The figures that the player sees: a tally for each blanket, what's lost and what's in the air.
import ./conservation
import ./dig { Dig }
import ./grains { Grain }
import ./round { grains_at }
import ./tally { Tally, count_down_at }

pub type Survey {
  pub readonly tallies: List<Tally>,
  pub readonly on_blankets: Int,
  pub readonly in_the_air: Int,
  pub readonly lost: List<Grain>,
}

pub fn Survey.new(dig: Dig) -> Survey {
  // At every moment of every toss, the figures add up to the digging's load.
  claim result.on_blankets + result.in_the_air + result.lost.size == dig.digging.load().size
  claim result.on_blankets == result.tallies.sum(it => it.grains.size)
  claim if dig.shower is none { result.in_the_air == 0 }

  // Each place counts just the grains that have come down on it.
  claim result.tallies.size == 6
  claim every i, it in result.tallies {
    it.blanket == i + 1
      and it.grains.size == count_down_at(dig.round.ground, dig.aloft(), :blanket(it.blanket))
  }

  claim result.lost.size == count_down_at(dig.round.ground, dig.aloft(), :desert)

  seen = tally.landed(dig.round.ground, dig.aloft())
  tallies = tally.of_each_blanket(seen, dig.round.posted)
  proof conservation.each_grain_has_one_place(seen)
  Survey {
    tallies,
    on_blankets: tallies.sum(it => it.grains.size),
    in_the_air: dig.shower?.aloft_count() else 0,
    lost: grains_at(seen, :desert),
  }
}
