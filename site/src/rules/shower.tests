import ./grains { Grain }

test "a grain is seen to leave the shovel, and to come down where the round put it" (
  grain: Grain,
  aim: Aim,
  luck: Luck,
  wind_speed: flight.WindSpeed,
) {
  x = flight.landing(grain, aim, wind_speed, luck)
  arc = arc_to(0, Resting { grain, x }, aim, luck)
  start = arc.point_at(windup_seconds) else panic("it never left")
  end = arc.point_at(arc.lands_at - 0.0001) else panic("it landed early")
  expect start.x.is_near(F64(aim.stand), 12.1) and start.altitude.is_near(shovel_height, 0.1)
  expect end.x.is_near(F64(x), 1.0) and end.altitude.is_near(0.0, 1.0)
  expect arc.point_at(0.0) is none and arc.point_at(arc.lands_at) is none
}

test "only the thrown blanket's grains fly, and gold lands before dust" {
  gold = Grain { mineral: :gold, size: 20 }
  dust = Grain { mineral: :dust, size: 20 }
  ground = [
    Resting { grain: gold, x: 300 },
    Resting { grain: gold, x: 400 },
    Resting { grain: dust, x: 300 },
  ]
  var shower = Shower(ground, ground, 1, Aim { stand: 100, height: 400 }, [Luck {}; 3])
  expect shower.aloft(3) == [true, false, true]
  shower.advance(2.8)
  expect shower.aloft(3) == [false, false, true] and shower.aloft_count() == 1
  shower.advance(1.0)
  expect shower.aloft_count() == 0
}
