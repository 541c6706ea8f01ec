// A chart of the magnet's speed in this run and the one before, and in the entries that are pinned.
import ./lab
import ./notebook_rules { Notebook }
import ./physics/plane { Vector, vector }
import ./run { Sample, duration, interval }

// The plot's box, within the picture.
const left = 30.0
const top = 8.0
const width = 312.0
const height = 90.0

pub view SpeedChart() {
  live samples = lab.station.run.samples
  live earlier = lab.station.run.earlier_samples
  live pinned = pinned_lines(lab.open_notebook)
  live top_speed = top_speed_for(@samples + @earlier, @pinned)

  <figure class="chart">
    <svg viewBox="0 0 352 116" role="img" aria-label="The magnet’s speed since it was let go">
      for share in [0.0, 0.5, 1.0] key "{share}" {
        y = top + height * (1.0 - share)
        <line x1={left} x2={left + width} y1={y} y2={y}/>
        <text class="speed" x={left - 6.0} y={y + 4.0}>
          {(@top_speed * share / 10.0).to_fixed(0)}
        </text>
        <text x={left + (width - 6.0) * share} y={top + height + 15.0}>
          "{(duration * share).round_to(1)} s"
        </text>
      }
      <polyline class="no-metal" points={points(@samples.map(it => it.ghost_speed), @top_speed)}/>
      <polyline class="earlier" points={points(@earlier.map(it => it.speed), @top_speed)}/>
      <polyline class="latest" points={points(@samples.map(it => it.speed), @top_speed)}/>
      <PinnedLines lines={@pinned} top_speed={@top_speed}/>
    </svg>
    <figcaption>
      "Speed, cm/s"
      <span class="latest">"This time"</span>
      <span class="earlier">"Last time"</span>
      <span class="no-metal">"No metal"</span>
      for line in @pinned { <span class="pin-{line.pin}">"Entry {line.number}"</span> }
    </figcaption>
  </figure>
}

data PinnedLine { pin: Size, key number: Int, speeds: List<F64> }

fn pinned_lines(notebook: Notebook) -> List<PinnedLine> {
  var lines = List<PinnedLine>()
  for pin, held in notebook.pins {
    if held is some(number) and notebook.entry(number) is some(entry) {
      lines.push(PinnedLine { pin, number, speeds: entry.reading.speeds.map(speed => F64(speed)) })
    }
  }

  lines
}

view PinnedLines(lines: List<PinnedLine>, top_speed: F64) {
  labels = label_places(lines, top_speed)

  for line in lines {
    <polyline class="pin-{line.pin}" points={points(line.speeds, top_speed)}/>
  }
  for i, line in lines {
    <text class="pin pin-{line.pin}" x={labels[i].x} y={labels[i].y}>"{line.number}"</text>
  }
}

const label_size = vector(24.0, 12.0)

// A label goes just over its line, where that's furthest from the others, and covers no label.
fn label_places(lines: [PinnedLine], top_speed: F64) -> List<Vector> {
  var places = List<Vector>()
  for line in lines {
    choices = List.filled_by(line.speeds.size, i => {
      point = place_of(i, line.speeds[i], top_speed)
      place = vector(point.x, max(point.y - 3.0, label_size.y))
      is_clear = places.all(other => ((place - other) / label_size).max_abs_component() >= 1.0)
      others = lines.filter(other => other.pin != line.pin and i < other.speeds.size)
      gap = others.map(other => (other.speeds[i] - line.speeds[i]).abs()).min() else top_speed
      (is_clear, gap, place.x, place.y)
    })

    (_, _, x, y) = choices.max() else panic("a line has a point")
    places.push(vector(x, y))
  }

  places
}

// It's a whole number of meters a second, and at least two.
fn top_speed_for(samples: [Sample], pinned: [PinnedLine]) -> F64 {
  speeds = samples.map(it => max(it.speed, it.ghost_speed)) + pinned.flat_map(line => line.speeds)
  fastest = speeds.max() else 0.0
  max((fastest / 1000.0).ceil(), 2.0) * 1000.0
}

fn place_of(sample: Int, speed: F64, top_speed: F64) -> Vector {
  vector(left + width * F64(sample) * interval / duration, top + height * (1.0 - speed / top_speed))
}

fn points(speeds: [F64], top_speed: F64) -> Text {
  List
    .filled_by(speeds.size, i => {
      place = place_of(i, speeds[i], top_speed)
      "{place.x.to_fixed(1)},{place.y.to_fixed(1)}"
    })
    .join(" ")
}
