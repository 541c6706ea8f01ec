// A chart of the magnet's speed in this run and the one before.
import ./lab
import ./run { Sample, duration, interval }

// The plot's box, within the picture.
const left = 30.0
const top = 8.0
const width = 312.0
const height = 90.0

pub view SpeedChart() {
  live samples = lab.station.run.samples
  live earlier = lab.station.earlier_samples
  live top_speed = top_speed_for(@samples + @earlier)

  <figure class="chart">
    <svg viewBox="0 0 352 116" role="img" aria-label="The magnet’s speed since it was let go">
      for share in [0.0, 0.5, 1.0] key "{share}" {
        y = top + height * (1.0 - share)
        <line x1={left} x2={left + width} y1={y} y2={y}/>
        <text class="speed" x={left - 6.0} y={y + 4.0}>
          {(@top_speed * share / 10.0).to_fixed(0)}
        </text>
        <text x={left + (width - 6.0) * share} y={top + height + 15.0}>
          "{(duration * share).round_to(1)} s"
        </text>
      }
      <polyline class="no-metal" points={points(@samples.map(it => it.ghost_speed), @top_speed)}/>
      <polyline class="earlier" points={points(@earlier.map(it => it.speed), @top_speed)}/>
      <polyline class="latest" points={points(@samples.map(it => it.speed), @top_speed)}/>
    </svg>
    <figcaption>
      "Speed, cm/s"
      <span class="latest">"This time"</span>
      <span class="earlier">"Last time"</span>
      <span class="no-metal">"No metal"</span>
    </figcaption>
  </figure>
}

// It's a whole number of meters a second, and at least two.
fn top_speed_for(samples: [Sample]) -> F64 {
  fastest = samples.map(it => max(it.speed, it.ghost_speed)).max() else 0.0
  max((fastest / 1000.0).ceil(), 2.0) * 1000.0
}

fn points(speeds: [F64], top_speed: F64) -> Text {
  List
    .filled_by(speeds.size, i => {
      x = left + width * F64(i) * interval / duration
      y = top + height * (1.0 - speeds[i] / top_speed)
      "{x.to_fixed(1)},{y.to_fixed(1)}"
    })
    .join(" ")
}
