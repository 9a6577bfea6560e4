// The two cursors, and what's found between them.
import ./source
import ../rules/findings { Stretch, examine }
import ../rules/forecasts { Outlook }
import ../rules/runs { Run }

pub table Cursor | label: Str {
  first          | "First cursor"
  second         | "Second cursor"
}

// Until they are moved, the cursors are around the latest run.
var chosen: Stretch? = none

// This is the traffic that a forecast expects, compared with that between the cursors.
pub var traffic_percent = 100

pub live stretch = @chosen else stretch_of(source.runs[source.runs.size - 1])
live outlook = Outlook { limit: source.limit, traffic: F64(@traffic_percent) / 100.0 }
pub live findings = examine(source.runs, @stretch, @outlook)

// Where the cursors span restarts, this is the latest run that has a floor or a new pace.
pub live finding = @findings.last_where(found => found.floor is not none or found.bend is not none)
  else @findings.last()

pub fn stretch_of(run: Run) -> Stretch { Stretch { from: run.start(), to: run.end() } }

pub fn time_of(cursor: Cursor) -> Int {
  if cursor == :first { @stretch.from } else { @stretch.to }
}

pub fn select(wanted: Stretch) { place(wanted.from, wanted.to) }

// The two times may be in either order.
pub fn place(one: Int, other: Int) {
  Stretch { from, to } = source.extent
  @chosen = Stretch { from: min(one, other).clamp(from, to), to: max(one, other).clamp(from, to) }
}

// A cursor that's moved this way stops at the other one.
pub fn move_to(cursor: Cursor, at: Int) {
  Stretch { from, to } = @stretch
  if cursor == :first { place(min(at, to), to) } else { place(from, max(at, from)) }
}

pub fn move_to_trough(cursor: Cursor, steps: Int) {
  times = source.runs.flat_map(run => run.troughs.map(trough => Int(trough.reading.at)))
  step_along(cursor, times, steps)
}

pub fn move_to_reading(cursor: Cursor, steps: Int) {
  step_along(cursor, source.recording.readings.map(reading => Int(reading.at)), steps)
}

fn step_along(cursor: Cursor, times: [Int], steps: Int) {
  now = time_of(cursor)
  if steps > 0 {
    move_to(
      cursor,
      times.get(times.partition_point(at => at <= now) + steps - 1) else source.extent.to,
    )
  } else {
    move_to(
      cursor,
      times.get(times.partition_point(at => at < now) + steps) else source.extent.from,
    )
  }
}

pub fn expect_traffic(percent: Int) { @traffic_percent = percent }

pub fn reset() {
  @chosen = none
  @traffic_percent = 100
}
