import ./findings { Finding, examine }
import ./fixtures { always, first_finding, ramp }
import ./forecasts { Outlook }
import ./readings { Instant, Reading, minute }
import ./runs { Recording, find_runs }
import ./statistics { mean }
import ./traffic { Total }
import ../helpers { december, gist, noisy_warm_up, pasted_finding }
import ../input/paste { parse }
import ../input/simulator { Server }
import ../words/cautions { cautions, is_unsure }
import ../words/report { report }
import ../words/summary

// Each step gives the minutes since the last trough, and the megabytes gained since then.
type Wait = Int where 20 <= it <= 70
type Gain = Int where -5 <= it <= 40
type Steps = List<(Wait, Gain)> where 8 <= it.size <= 20

// A jump of 300 MB comes before the trough at `jump`, if there's one there. With counts, the
// requests are in step with the gains, so the floor follows traffic.
type Place = Int where 3 <= it <= 20
type Climb { steps: Steps, jump: Place, has_counts: Bool }

const start = 9 * day

// The steps begin at `start`, and take under a day.
fn Climb.finding(self, restart: Instant) -> Finding {
  var recording = Recording { restarts: [restart] }
  var at = start, height = 500.0, requests = 0.0
  for i, (wait, gain) in @steps {
    at += wait * minute
    height += F64(gain) + (if i == @jump { 300.0 } else { 0.0 })
    requests += F64(1000 * max(0, gain))
    recording.readings.push(Reading { at: at - 10 * minute, megabytes: height + 1000.0 })
    recording.readings.push(Reading { at, megabytes: height })
    if @has_counts { recording.totals.push(Total { at, requests }) }
  }

  recording.readings.push(Reading { at: at + 10 * minute, megabytes: height + 1000.0 })
  first_finding(recording, limit: 9000.0)
}

// This is a plain model of the rule under "A run's first day" in README.md. It takes the jumps out
// by moving each level to start at zero.
fn has_halved(floor: Floor) -> Bool {
  points = floor.troughs.map(trough => {
    level = floor.troughs.filter(other => other.level == trough.level)
    offset =
      mean(level.map(it => it.megabytes() - floor.by_time.slope * it.days_since(floor.first())))
    (trough.days_since(floor.first()), trough.megabytes() - offset)
  })

  half = points.size / 2
  (earlier, later) = (model_slope(points[..points.size - half]), model_slope(points[half..]))
  (later - earlier / 2.0).round_to(6) < 0.0
}

// A least-squares slope is the average of the slopes between all pairs of points, each weighted by
// the square of the time between them.
fn model_slope(points: [(F64, F64)]) -> F64 {
  points.sum(a => points.sum(b => (b.0 - a.0) * (b.1 - a.1)))
    / points.sum(a => points.sum(b => (b.0 - a.0) * (b.0 - a.0)))
}

test "a young floor is judged as an old one is, but is no leak if its pace has halved" (
  climb: Climb,
) {
  fitted_until = climb.finding(0).floor?.last().reading.at else start
  (young, aged) =
    (climb.finding(fitted_until - day + 1), climb.finding(each(fitted_until - day, 0)))
  expect young.troughs == aged.troughs and young.floor == aged.floor
  expect young.young_age == young.floor.map(_ => day - 1) and aged.young_age is none
  if aged.verdict == :rising and aged.floor is some(floor) and has_halved(floor) {
    expect young.verdict == :warming_up and young.forecast is none
  } else {
    expect young.verdict == aged.verdict and young.forecast == aged.forecast
  }
}

test "an even climb keeps its leak and its date, however young it is" (
  waits: List<Wait>,
  jump: Place,
  has_counts: Bool,
) {
  // It gains half a megabyte a minute.
  steps: Steps =
    (List.filled(8, Wait(60)) + waits).first_items(20).map(wait => (wait / 2 * 2, wait / 2))
  climb = Climb { steps, jump, has_counts }
  finding = climb.finding(start)
  expect finding.verdict == :rising and finding.forecast == climb.finding(0).forecast
}

// Gives those of a hundred runs that get a forecast, at two deploys a day.
fn leaks_among(warm_up: F64, leak_per_day: F64) -> List<Finding> {
  server = Server {
    seed: 1,
    base: 500.0,
    tooth: 200.0,
    days: 50,
    idle_share: 0.15,
    warm_up,
    warm_up_half_life: 0.1,
    leak_per_day,
    restart_days: List.filled_by(100, i => F64(i) / 2.0),
  }

  runs = find_runs(parse(server.record()).recording)
  examine(runs, always, Outlook { limit: 2048.0 }).filter(finding => finding.forecast is not none)
}

test "at two deploys a day, a warm-up only passes for a leak if noise hides its slowing" {
  false_alarms = leaks_among(warm_up: 200.0, leak_per_day: 0.0)
  expect false_alarms.size == 9
  expect false_alarms.all(finding => finding.young_age is not none)
  expect false_alarms.all(finding => finding.floor is some(floor) and not has_halved(floor))
  expect leaks_among(warm_up: 0.0, leak_per_day: 1000.0).size == 100
}

// Trough k is k hours after this time.
const midnight = "2026-12-01 00:00"

fn hourly(heights: [F64]) -> Text { december(heights, hours: 1) }

test "a noisy warm-up that has stopped in a run's first day gets no forecast" {
  expect gist(pasted_finding(hourly(noisy_warm_up()), restarts: midnight))
    == "Still warming up | +227 MB a day | Can't tell | No forecast"
}

test "nor does the last of a warm-up, after a change of pace" {
  finding = pasted_finding(
    hourly([565.0, 590.0, 610.0, 660.0, 675.0, 690.0, 685.0, 685.0, 700.0, 695.0, 695.0, 700.0]),
    restarts: midnight,
  )
  expect summary.measured_since(finding) == "Measured since Dec 1 05:00, when the pace changed."
  expect gist(finding) == "Still warming up | +70 MB a day | Can't tell | No forecast"
}

// Gives what the copied findings say of its being early.
fn early(finding: Finding) -> List<Text> {
  lines = report([finding], 100).lines().filter(line => line.contains("may still be warming up"))
  lines.map(line => Text(line))
}

fn early_at(age: Str) -> Text {
  "- It's early. The last fitted trough is only {age} into this run, which may still be warming up."
}

test "a leak has a caution until its last fitted trough is 24 hours old" {
  (young, aged) = (
    pasted_finding(hourly(ramp(23, 510.0, 10.0)), restarts: midnight),
    pasted_finding(hourly(ramp(24, 510.0, 10.0)), restarts: midnight),
  )
  expect gist(young) == "A leak | +240 MB a day | Can't tell | Dec 7, 2026"
  expect gist(aged) == gist(young)
  expect early(young) == [early_at("23 hours")] and early(aged).is_empty()

  // A stray isn't fitted, so it doesn't make the floor older.
  expect early(pasted_finding(hourly(ramp(23, 510.0, 10.0) + [1200.0]), restarts: midnight))
    == [early_at("23 hours")]
}

test "an old run's floor is young if the second cursor is in its first day" {
  (whole, part) = (
    pasted_finding(hourly(ramp(48, 510.0, 10.0)), restarts: midnight),
    pasted_finding(hourly(ramp(48, 510.0, 10.0)), restarts: midnight, until: 12),
  )
  expect gist(whole) == "A leak | +240 MB a day | Can't tell | Dec 7, 2026"
  expect gist(part) == gist(whole)
  expect early(whole).is_empty() and early(part) == [early_at("12 hours")]
}

test "the age is from the last restart before the run, or else from its first reading" {
  heights = ramp(12, 510.0, 10.0)
  expect early(pasted_finding(hourly(heights), restarts: "2026-11-30 12:00")).is_empty()
  expect early(pasted_finding(hourly(heights), restarts: "")) == [early_at("11.5 hours")]
  expect early(pasted_finding(hourly(heights), restarts: "2026-11-30 20:00\n2026-11-30 12:00"))
    == [early_at("16 hours")]
}

test "the caution comes with no limit too, and after the run has ended" {
  heights = ramp(12, 510.0, 10.0)
  expect early(pasted_finding(hourly(heights), restarts: midnight, limit: none))
    == [early_at("12 hours")]
  ended = pasted_finding(hourly(heights), restarts: "2026-12-01 00:00\n2026-12-01 13:00")
  expect early(ended) == [early_at("12 hours")]
  expect cautions(ended)[1..] == ["This run ended in a restart on Dec 1 13:00."]
}

test "a young floor that's no leak has no such caution" {
  finding = pasted_finding(
    hourly(each(noisy_warm_up(), ramp(12, 500.0, 0.0), ramp(12, 500.0, -10.0))),
    restarts: midnight,
  )
  expect cautions(finding).is_empty() and not is_unsure(finding)
}

test "a young floor at exactly half its pace is still a leak" {
  heights: List<F64> = [500.0, 530.0, 540.0, 555.0, 570.0]
  expect gist(pasted_finding(hourly(heights + [575.0]), restarts: midnight))
    == "A leak | +350 MB a day | Can't tell | Dec 5, 2026"
  expect early(pasted_finding(hourly(heights + [575.0]), restarts: midnight))
    == [early_at("6 hours")]
  expect gist(pasted_finding(hourly(heights + [574.0]), restarts: midnight))
    == "Still warming up | +346 MB a day | Can't tell | No forecast"
}

test "rounding doesn't break that tie" (tenths: u16, scale: u8) {
  gains = [0.0, 30.0, 40.0, 55.0, 70.0, 75.0]
  heights = gains.map(gain => ((F64(tenths) + 1.0 + gain * F64(Int(scale) + 5)) / 10.0).round_to(1))
  expect pasted_finding(hourly(heights), restarts: midnight).verdict == :rising
}

test "a young floor's halves are fitted with its jumps taken out" {
  finding = pasted_finding(hourly(ramp(6, 510.0, 10.0) + ramp(14, 870.0, 10.0)), restarts: midnight)
  expect gist(finding) == "A leak | +240 MB a day | Can't tell | Dec 6, 2026"
  expect finding.jumps().map(jump => jump.megabytes.round_to(6)) == [300.0]
  expect early(finding) == [early_at("20 hours")]
}
