const gusty = Weather { usual: 5.0, gustiness: 0.4 }

test "gusts stay within their share of the usual speed" (tenths: u16) {
  expect 3.0 <= gusty.speed_at(F64(tenths) / 10.0) <= 7.0
}

test "a steady wind is the same for any toss" (height: Height) {
  expect Weather { usual: 4.5, gustiness: 0.0 }.during_toss(12.0, height) == 45
}

test "a toss meets the wind that's coming, and not the wind that's blowing" {
  // By integrating the three waves from 0.4 to 3 seconds, the average is 6.2 meters a second.
  expect to_wind_speed(gusty.speed_at(0.0)) == 50
  expect gusty.during_toss(0.0, 400) == 62
}

test "the trend compares a toss's wind with the wind now" {
  expect gusty.trend(0.0, 400) == :rising
  expect gusty.trend(2.5, 400) == :falling
  expect Weather { usual: 5.0, gustiness: 0.05 }.trend(0.0, 400) == :steady
}
