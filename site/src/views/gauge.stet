// The wind now, and a chart of the wind that's coming.
import icons { Icon }
import ../game
import ../rules/wind

// The chart has 30 units for each second, and 5 for each meter a second.
const chart_width = 180
const chart_height = 50.0

fn x_at(seconds: F64) -> F64 { seconds * 30.0 }

fn y_at(x: Int) -> F64 {
  chart_height - 5.0 * game.digging.weather().speed_at(game.time + F64(x) / x_at(1.0))
}

pub view WindGauge() {
  live trend = game.digging.weather().trend(game.time, game.aim.height)
  live curve =
    List.filled_by(chart_width / 5 + 1, i => "{i * 5},{y_at(i * 5).to_fixed(2)}").join(" ")
  live toss_starts = x_at(wind.windup_seconds)
  live toss_lasts = x_at(wind.hang_seconds(game.aim.height))

  <div class="gauge">
    <p>
      <Icon name={icons.wind}/>
      <strong>"{(F64(game.wind_speed) / 10.0).to_fixed(1)} m/s"</strong>
      <span class="trend trend-{@trend.name}">{@trend.name}</span>
    </p>
    <svg
      viewBox="0 0 {chart_width} {chart_height}"
      role="img"
      aria-label="The wind over the next six seconds"
    >
      <rect x={@toss_starts} width={@toss_lasts} height={chart_height} rx="3"/>
      <text x={@toss_starts + @toss_lasts / 2.0} y="47">"toss"</text>
      <text x="168" y="47">"6 s"</text>
      <line x2={chart_width} y1={y_at(0)} y2={y_at(0)}/>
      <polyline points={@curve}/>
      <circle cy={y_at(0)} r="3"/>
    </svg>
  </div>
}
