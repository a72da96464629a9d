// The wind is a smooth function of time, so the page can show the gusts that are coming.
import ./flight { Height, WindSpeed }

// The seconds between a toss being called for and the gravel leaving the shovel.
pub const windup_seconds = 0.4

// `usual` is in meters a second, and `gustiness` is the largest share of it that a gust can add.
pub data Weather { usual: F64, gustiness: F64 }

// The three waves don't share a period, so the pattern never quite repeats.
pub fn Weather.speed_at(self, time: F64) -> F64 {
  gust = 0.55 * (time * 0.53).sin() + 0.33 * (time * 1.21).sin() + 0.12 * (time * 2.77).sin()
  @usual * (1.0 + @gustiness * gust)
}

pub fn to_wind_speed(meters_a_second: F64) -> WindSpeed {
  (meters_a_second * 10.0).round().to_int_clamped(0, flight.max_wind)
}

// For how many seconds the wind works on a toss.
pub fn hang_seconds(height: Height) -> F64 { 0.13 * F64(height).sqrt() }

// The wind that a toss called for at `time` will meet, averaged over its flight.
pub fn Weather.during_toss(self, time: F64, height: Height) -> WindSpeed {
  samples = 24
  var total = 0.0
  for i in 0..samples {
    progress = (F64(i) + 0.5) / F64(samples)
    total += @speed_at(time + windup_seconds + progress * hang_seconds(height))
  }

  to_wind_speed(total / F64(samples))
}

pub type Trend = steady | rising | falling

// The wind counts as steady if a toss would drift within a twentieth of its forecast.
pub fn Weather.trend(self, time: F64, height: Height) -> Trend {
  now = to_wind_speed(@speed_at(time))
  change = @during_toss(time, height) - now
  if change.abs() * 20 <= now { :steady } else if change > 0 { :rising } else { :falling }
}
