// Overlays the runs' counted troughs, each at its age.
import page
import ./frame { Frame, Scale }
import ./layers { SizeAxis }
import ./paths { Spot, dots_at, line_through }
import ./readout { ReadoutAt, exact_size }
import ../rules/ages { AgedRun, Counted }
import ../rules/findings { Stretch }
import ../rules/readings { minute }
import ../words/format

const plot_top = 26.0
const plot_bottom = 300.0

// The pointer shows the nearest trough within this many pixels.
const reach = 40.0

// The runs are drawn in this order, so the last is on top.
type Emphasis = other | baseline | highlighted

// These are positions among the runs that are drawn, and among that run's troughs.
data Place { run: Int, trough: Int }

// There has to be a run, and each has to have a counted trough.
pub view AgeChart(runs: [AgedRun], baseline: Int?, highlighted: Int?) {
  var width = 900.0
  var place: Place? = none
  live bounds = bounds_of(runs)
  live frame = Frame { ..@bounds, right: @width - 16.0 }
  live emphases = runs.map(run => emphasis_of(run, baseline, highlighted))

  task measure {
    await page.watch_rect("#age-chart", rect => {
      if rect is some(box) { @width = max(250.0, box.width.round()) }
    })
  }

  task forget_place {
    restart on runs, highlighted

    @place = none
  }

  fn move_by_key(event: KeyEvent) {
    start = Place { run: @emphases.find_max_by(emphasis => Int(emphasis)) else 0, trough: 0 }
    next = after_key(runs, @place else start, event.key) else return
    @place = if @place is none and event.key.starts_with("Arrow") { start } else { next }
    event.prevent_default()
  }

  shown = @place.map(at => described(runs, at)) else "No trough is shown."

  <svg
    id="age-chart"
    viewBox="0 0 {@width} {plot_bottom + 42.0}"
    role="application"
    tabindex="0"
    aria-label="Troughs by age"
    on.pointerdown={@place = nearest(runs, @emphases, event, @frame)}
    on.pointermove={@place = nearest(runs, @emphases, event, @frame)}
    on.pointerleave={if not event.touch { @place = none }}
    on.keydown={move_by_key(event)}
    on.blur={@place = none}
  >
    <SizeAxis frame={@frame}/>
    <AgeAxis frame={@frame}/>
    <Courses runs={runs} emphases={@emphases} frame={@frame}/>
    if @place is some(at)
        and runs.get(at.run) is some(run)
        and run.counted.get(at.trough) is some(trough) {
      <ReadoutAt
        spot={spot_of(trough, @frame)}
        reading={trough.reading}
        kind="Run {run.number},"
        frame={@frame}
      />
    }
  </svg>
  <p class="sr-only" aria-live="polite">{shown}</p>
}

view AgeAxis(frame: Frame) {
  for age in frame.time_ticks() {
    <text class="age-tick" x={frame.x(age)} y={frame.bottom() + 18.0} text-anchor="middle">
      {format.age(age)}
    </text>
  }
  <text x={(frame.left + frame.right) / 2.0} y={frame.bottom() + 37.0} text-anchor="middle">
    "Time since the restart"
  </text>
}

// All the runs with one emphasis share their paths.
view Courses(runs: [AgedRun], emphases: [Emphasis], frame: Frame) {
  for emphasis in Emphasis.all {
    courses = List
      .filled_by(runs.size, i => i)
      .filter(i => emphases[i] == emphasis)
      .map(i => runs[i].counted.map(trough => spot_of(trough, frame)))
    spots = courses.flatten()

    <g class="as-{emphasis.name}">
      <path class="course" d={courses.map(course => line_through(course)).join("")}/>
      <path class="dots" class.crowded={spots.size > paths.crowd} d={dots_at(spots)}/>
    </g>
  }
}

fn emphasis_of(run: AgedRun, baseline: Int?, highlighted: Int?) -> Emphasis {
  if run.number == baseline { return :baseline }
  if run.number == highlighted { :highlighted } else { :other }
}

// This frame's times are ages, and its right edge is still to be set.
fn bounds_of(runs: [AgedRun]) -> Frame {
  troughs = runs.flat_map(run => run.counted)
  sizes = troughs.map(trough => F64(trough.reading.megabytes))
  (low, high) = (sizes.min() else 0.0, sizes.max() else 0.0)
  padding = max(0.08 * (high - low), 2.0)
  Frame {
    window: Stretch { from: 0, to: max(minute, troughs.map(trough => trough.age).max() else 0) },
    left: 50.0,
    right: 50.0,
    up: Scale {
      low: max(0.0, low - padding),
      high: high + padding,
      start: plot_bottom,
      end: plot_top,
    },
  }
}

fn spot_of(trough: Counted, frame: Frame) -> Spot {
  Spot { x: frame.x(trough.age), y: frame.y(trough.reading.megabytes) }
}

// Of troughs that are drawn on the same spot, this gives the one on top.
fn nearest(runs: [AgedRun], emphases: [Emphasis], pointer: PointerEvent, frame: Frame) -> Place? {
  var found: Place? = none, least = reach
  for i, run in runs {
    for j, trough in run.counted {
      spot = spot_of(trough, frame)
      distance = (spot.x - pointer.x).hypot(spot.y - pointer.y)
      is_on_top = found is some(other) and Int(emphases[i]) > Int(emphases[other.run])
      if distance < least or (distance == least and is_on_top) {
        (found, least) = (Place { run: i, trough: j }, distance)
      }
    }
  }

  found
}

fn after_key(runs: [AgedRun], from: Place, key: Str) -> Place? {
  troughs = runs[from.run].counted
  last = troughs.size - 1
  match key {
    "ArrowLeft" => Place { ..from, trough: max(0, from.trough - 1) }
    "ArrowRight" => Place { ..from, trough: min(last, from.trough + 1) }
    "Home" => Place { ..from, trough: 0 }
    "End" => Place { ..from, trough: last }
    "ArrowUp" | "ArrowDown" => {
      run = (from.run + if key == "ArrowUp" { -1 } else { 1 }).clamp(0, runs.size - 1)
      age = troughs[from.trough].age
      Place { run, trough: try runs[run].counted.find_min_by(trough => (trough.age - age).abs()) }
    }
    else => none
  }
}

fn described(runs: [AgedRun], place: Place) -> Text {
  run = runs.get(place.run) else return ""
  reading = run.counted.get(place.trough)?.reading else return ""
  "Run {run.number}: {exact_size(reading)} at {format.exact_moment(reading.at)}"
}
