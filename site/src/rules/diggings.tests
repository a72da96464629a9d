import ./field { blankets }
import ./flight { Aim, Luck, heft }
import ./round { Round, grains_at, tosses_per_load }

test "each load is several hundred grains, and too poor to sell as it is" {
  digging = each(Digging.all)
  expect 300 <= digging.load().size <= 900
  expect assay.judge(digging.load(), digging.posted) == :rejected
}

test "in each load, the largest pyrite flies much like the smallest gold" {
  load = each(Digging.all).load()
  pyrite = load.filter(grain => grain.mineral == :pyrite).map(heft).max() else 0
  gold = load.filter(grain => grain.mineral == :gold).map(heft).min() else 0
  expect gold > 0 and (pyrite - gold).abs() * 10 <= gold
}

test "at Greenhorn Flat, the opening aim leaves blanket 1 pure enough in most tosses" {
  var rng = random.new(1), passes = 0
  for _ in 0..200 {
    var round = Round(Digging.flat.load(), Digging.flat.posted)
    expect round.toss(
      1,
      Aim { stand: 180, height: 380 },
      45,
      round.load.map(_ => Luck.draw(edit rng)),
    )
    if assay.purity(grains_at(round.ground, :blanket(1))) > 70 { passes += 1 }
  }

  // Over many seeds it averages 185, give or take 4.
  expect passes >= 165
}

// A landing point only grows with the wind, the tumble and the scatter, so their extremes will do.
test "whatever the luck, README.md's example keeps some gold, and its low tosses miss blanket 1" {
  weather = Digging.flat.weather()
  speed = wind.to_wind_speed(weather.usual * (1.0 + each(-1.0, 1.0) * weather.gustiness))
  luck = each(Luck { tumble: 50, scatter: -60 }, Luck { tumble: 150, scatter: 60 })
  nugget = Digging.flat.load().max_by(heft) else panic("the load is empty")
  expect field.place_at(flight.landing(nugget, flight.opening_aim, speed, luck)) is :blanket(_)

  // Nobody finds the very middle of a slider.
  aim = Aim { stand: each(450, 550, 650), height: 50 }
  for grain in Digging.flat.load() {
    expect field.place_at(flight.landing(grain, aim, speed, luck)) is :blanket(2..=6)
  }
}

// A search found these for one run of luck. Each toss is a blanket, a stand and a height.
fn good_tosses(digging: Digging) -> List<(Int, Int, Int)> {
  match digging {
    :flat => [
      (1, 300, 500), (4, 200, 500), (2, 460, 200), (3, 220, 120), (5, 160, 350), (4, 300, 120),
      (2, 340, 500), (4, 120, 270),
    ]
    :gulch => [
      (1, 140, 500), (3, 320, 350), (4, 500, 270), (3, 120, 500), (3, 140, 420), (1, 380, 50),
      (3, 320, 270), (2, 580, 50),
    ]
    :pass => [
      (1, 300, 350), (3, 280, 200), (4, 240, 350), (3, 60, 500), (3, 320, 50), (1, 200, 270),
      (3, 440, 50), (4, 160, 420),
    ]
    :mesa => [
      (1, 320, 500), (4, 320, 500), (4, 200, 500), (5, 320, 500), (4, 340, 420), (4, 360, 350),
      (2, 520, 50), (4, 640, 50),
    ]
    :wash => [
      (1, 240, 500), (3, 280, 270), (4, 280, 420), (3, 240, 500), (3, 240, 350), (2, 280, 50),
      (3, 100, 420), (2, 320, 50),
    ]
  }
}

test "at each digging, eight good tosses can win four fifths of the gold" {
  digging = each(Digging.all)
  var round = Round(digging.load(), digging.posted), rng = random.new(1)
  for (blanket, stand, height) in good_tosses(digging) {
    lucks = round.load.map(_ => Luck.draw(edit rng))
    expect round.toss(blanket, Aim { stand, height }, wind.to_wind_speed(digging.usual_wind), lucks)
  }

  expect blankets.any(blanket => {
    verdict = assay.judge(grains_at(round.ground, :blanket(blanket)), digging.posted)
    verdict.dollars() * 5 >= assay.worth(round.load) * 4
  })
}
