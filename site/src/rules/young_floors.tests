import ./findings { Finding, examine }
import ./fixtures { always, first_finding }
import ./forecasts { Outlook }
import ./readings { Instant, Reading, minute }
import ./runs { Recording, find_runs }
import ./statistics { mean }
import ./traffic { Total }
import ../input/paste { parse }
import ../input/simulator { Server }

// Each step gives the minutes since the last trough, and the megabytes gained since then.
type Wait = Int where 20 <= it <= 70
type Gain = Int where -5 <= it <= 40
type Steps = List<(Wait, Gain)> where 8 <= it.size <= 20

// A jump of 300 MB comes before the trough at `jump`, if there's one there. With counts, the
// requests are in step with the gains, so the floor follows traffic.
type Place = Int where 3 <= it <= 20
type Climb { steps: Steps, jump: Place, has_counts: Bool }

const start = 9 * day

// The steps begin at `start`, and take under a day.
fn Climb.finding(self, restart: Instant) -> Finding {
  var recording = Recording { restarts: [restart] }
  var at = start, height = 500.0, requests = 0.0
  for i, (wait, gain) in @steps {
    at += wait * minute
    height += F64(gain) + (if i == @jump { 300.0 } else { 0.0 })
    requests += F64(1000 * max(0, gain))
    recording.readings.push(Reading { at: at - 10 * minute, megabytes: height + 1000.0 })
    recording.readings.push(Reading { at, megabytes: height })
    if @has_counts { recording.totals.push(Total { at, requests }) }
  }

  recording.readings.push(Reading { at: at + 10 * minute, megabytes: height + 1000.0 })
  first_finding(recording, limit: 9000.0)
}

// This is a plain model of the rule under "A run's first day" in README.md. It takes the jumps out
// by moving each level to start at zero.
fn has_halved(floor: Floor) -> Bool {
  points = floor.troughs.map(trough => {
    level = floor.troughs.filter(other => other.level == trough.level)
    offset =
      mean(level.map(it => it.megabytes() - floor.by_time.slope * it.days_since(floor.first())))
    (trough.days_since(floor.first()), trough.megabytes() - offset)
  })

  half = points.size / 2
  (earlier, later) = (model_slope(points[..points.size - half]), model_slope(points[half..]))
  (later - earlier / 2.0).round_to(6) < 0.0
}

// A least-squares slope is the average of the slopes between all pairs of points, each weighted by
// the square of the time between them.
fn model_slope(points: [(F64, F64)]) -> F64 {
  points.sum(a => points.sum(b => (b.0 - a.0) * (b.1 - a.1)))
    / points.sum(a => points.sum(b => (b.0 - a.0) * (b.0 - a.0)))
}

test "a young floor is judged as an old one is, but is no leak if its pace has halved" (
  climb: Climb,
) {
  fitted_until = climb.finding(0).floor?.last().reading.at else start
  (young, aged) =
    (climb.finding(fitted_until - day + 1), climb.finding(each(fitted_until - day, 0)))
  expect young.troughs == aged.troughs and young.floor == aged.floor
  expect young.young_age == young.floor.map(_ => day - 1) and aged.young_age is none
  if aged.verdict == :rising and aged.floor is some(floor) and has_halved(floor) {
    expect young.verdict == :warming_up and young.forecast is none
  } else {
    expect young.verdict == aged.verdict and young.forecast == aged.forecast
  }
}

test "an even climb keeps its leak and its date, however young it is" (
  waits: List<Wait>,
  jump: Place,
  has_counts: Bool,
) {
  // It gains half a megabyte a minute.
  steps: Steps =
    (List.filled(8, Wait(60)) + waits).first_items(20).map(wait => (wait / 2 * 2, wait / 2))
  climb = Climb { steps, jump, has_counts }
  finding = climb.finding(start)
  expect finding.verdict == :rising and finding.forecast == climb.finding(0).forecast
}

// Gives those of a hundred runs that get a forecast, at two deploys a day.
fn leaks_among(warm_up: F64, leak_per_day: F64) -> List<Finding> {
  server = Server {
    seed: 1,
    base: 500.0,
    tooth: 200.0,
    days: 50,
    idle_share: 0.15,
    warm_up,
    warm_up_half_life: 0.1,
    leak_per_day,
    restart_days: List.filled_by(100, i => F64(i) / 2.0),
  }

  runs = find_runs(parse(server.record()).recording)
  examine(runs, always, Outlook { limit: 2048.0 }).filter(finding => finding.forecast is not none)
}

test "at two deploys a day, a warm-up only passes for a leak if noise hides its slowing" {
  false_alarms = leaks_among(warm_up: 200.0, leak_per_day: 0.0)
  expect false_alarms.size == 9
  expect false_alarms.all(finding => finding.young_age is not none)
  expect false_alarms.all(finding => finding.floor is some(floor) and not has_halved(floor))
  expect leaks_among(warm_up: 0.0, leak_per_day: 1000.0).size == 100
}
