import ./ages { Counted, age_run }
import ./findings { examine }
import ./fixtures { always }
import ./forecasts { Outlook }
import ./readings { Reading, hour }
import ./runs { find_runs }
import ../helpers { Deploy, deploys, healthy, leaking, straight }
import ../input/paste { Paste, parse }

pub fn compared(paste: Paste, chosen: Int? = none) -> List<Compared> {
  recording = parse(paste).recording
  compare_runs(find_runs(recording).map(run => age_run(run, recording)), chosen, recording.totals)
}

fn outcomes(runs: [Deploy], chosen: Int? = none) -> List<Outcome> {
  compared(deploys(runs), chosen).map(it => it.outcome)
}

// Gives the number of gaps, the early and late ones, and the growth a day.
fn figures(run: Compared) -> (Int, F64, F64, F64) {
  overlap = run.overlap else panic("there is no overlap")
  (run.gap_count, overlap.early, overlap.late, overlap.per_day)
}

test "a leak under a warm-up grows faster than the warm-up alone" {
  runs = compared(deploys([healthy(), healthy(), healthy(), leaking(), leaking()]))
  expect runs.map(it => it.outcome)
    == [:baseline, :no_change, :no_change, :grows_faster, :grows_faster]
  expect runs[1..3].all(run => figures(run) == (12, 0.0, 0.0, 0.0) and not run.may_be_traffic())
  expect runs[3..].all(run => figures(run) == (12, 25.0, 105.0, 60.0) and run.may_be_traffic())
}

test "the baseline is the earliest run with a start and six troughs, or another that's chosen" {
  runs = [healthy(5), healthy(6), leaking(), leaking()]
  expect outcomes(runs, each(none, some(1), some(9)))
    == [:before_baseline, :baseline, :grows_faster, :grows_faster]
  expect outcomes(runs, 3) == [:before_baseline, :before_baseline, :baseline, :no_change]
  expect outcomes([healthy(5), healthy(5)]) == [:no_baseline, :no_baseline]

  var paste = deploys([healthy(), healthy(), leaking()])
  paste.restarts = paste.restarts.lines()[1..].join("\n")
  expect compared(paste, each(none, some(1))).map(it => it.outcome)
    == [:start_unknown, :baseline, :grows_faster]
}

test "a gap has to exceed the tolerance, and growth is asked about first" {
  levels = [1000.0, 1030.0, 1031.0, 969.0, 970.0].map(height => straight(height))
  runs = compared(deploys(levels + [straight(910.0, 10.0), straight(1100.0, 3.75)]))
  expect runs.map(it => it.outcome)
    == [:baseline, :no_change, :sits_higher, :sits_lower, :no_change, :grows_faster, :sits_higher]
  expect figures(runs[5]) == (12, -75.0, 5.0, 60.0)
}

test "a tie with the tolerance isn't broken by rounding" (tenths: u16) {
  height = F64(Int(tenths) + 1) / 10.0
  other = (height * each(1.03, 0.97)).round_to(3)
  expect outcomes([straight(height), straight(other)]) == [:baseline, :no_change]
}

test "a longer run is compared only at the baseline's ages, between its troughs" {
  longer = Deploy { ..straight(512.5, 10.0, troughs: 17), delay: 1 }
  paste = deploys([straight(510.0, 10.0), longer])
  run = compared(paste)[1]
  expect run.outcome == :no_change and figures(run) == (11, 0.0, 0.0, 0.0)

  // No change is no all-clear, and both keep their leak.
  runs = find_runs(parse(paste).recording)
  for finding in examine(runs, always, Outlook {}) {
    expect finding.verdict == :rising and finding.floor?.per_day().round_to(6) == 60.0
  }
}

test "it takes six gaps" {
  expect outcomes([healthy(), leaking(5)]) == [:baseline, :too_little_overlap]
  run = compared(deploys([healthy(), leaking(6)]))[1]
  expect run.outcome == :grows_faster and figures(run) == (6, 15.0, 55.0, 60.0)
}

test "a one-time jump is no change" {
  jumping = Deploy { troughs: List.filled(8, 1000.0) + List.filled(9, 1300.0) }
  run = compared(deploys([straight(1000.0), jumping]))[1]
  expect run.outcome == :no_change and figures(run) == (8, 0.0, 0.0, 0.0)
}

test "traffic differs only if it could have caused a worse result, or hidden one" {
  (run, outcome) = each(
    (leaking(count: 225), Outcome.grows_faster),
    (leaking(count: 226), Outcome.traffic_differs),
    (leaking(count: 0), Outcome.grows_faster),
    (healthy(count: 100), Outcome.no_change),
    (healthy(count: 99), Outcome.traffic_differs),
    (healthy(count: 900), Outcome.no_change),
  )

  later = compared(deploys([healthy(count: 150), run]))[1]
  expect later.outcome == outcome and not later.may_be_traffic()
}

test "requests are counted only between the ages of the first and last gaps" {
  runs = compared(deploys([healthy(count: 100), healthy(6, count: 120), healthy(17, count: 90)]))
  expect runs[1].served == Served { run: 1200.0, baseline: 1000.0 }
  expect runs[2].served == Served { run: 1980.0, baseline: 2200.0 }
}

test "counts that stop short of either run, or skip it, don't cover it" {
  var runs = List.filled(2, healthy(count: 100)) + List.filled(2, leaking(count: 900))
  (bare, is_last) = (each(1, 2), each(false, true))
  runs[bare].count = none
  if is_last { runs.truncate(3) }
  run = compared(deploys(runs), 2)[2]
  expect run.outcome == :grows_faster and run.may_be_traffic()
}

type Hours = Int where 1 <= it <= 4
type Offset = Int where -50 <= it <= 50
type Steps = List<(Hours, Offset)> where 6 <= it.size <= 16

// Each step gives the wait for a trough, and how far that is from 1,000 MB.
fn aged(number: Int, steps: [(Hours, Offset)]) -> AgedRun {
  var run = AgedRun { number, started_at: 0 }, age = 0
  for (hours, offset) in steps {
    age += hours * hour
    reading = Reading { at: age, megabytes: F64(1000 + offset) }
    run.counted.push(Counted { age, reading })
  }

  run
}

// This is a plain model of the rules under "Comparing runs" in README.md. It keeps to whole
// numbers, by counting sizes in 24ths of a megabyte.
fn model(run: [(Hours, Offset)], baseline: [(Hours, Offset)]) -> Outcome {
  var heights = Map<Int, Int>(), age: Int = baseline[0].0
  heights[age] = 24 * (1000 + baseline[0].1)
  for (hours, offset) in baseline[1..] {
    from = heights.get(age) else panic("there is no height")
    for i in 1..=hours {
      heights[age + i] = from + i * (24 * (1000 + offset) - from) / hours
    }

    age += hours
  }

  var gaps = List<Int>(), last_height = 0
  age = 0
  for (hours, offset) in run {
    age += hours
    last_height = heights.get(age) else continue
    gaps.push(24 * (1000 + offset) - last_height)
  }

  if gaps.size < 6 { return :too_little_overlap }
  thirds = [gaps.first_items(gaps.size / 3).sorted(), gaps.last_items(gaps.size / 3).sorted()]
  [early, late] = thirds.map(third => (third[third.size / 2] + third[(third.size - 1) / 2]) / 2)
    else panic("there are two thirds")
  if 100 * (late - early) > 3 * last_height { return :grows_faster }
  if 100 * late > 3 * last_height { return :sits_higher }
  if 100 * late < -3 * last_height { :sits_lower } else { :no_change }
}

test "the result agrees with a plain model" (baseline: Steps, run: Steps) {
  runs = [aged(1, baseline), aged(2, run)]
  expect compare_runs(runs, none, [])[1].outcome == model(run, baseline)
}

test "a run that repeats the baseline for a longer or shorter time has no change" (
  shared: Steps,
  rest: Steps,
) {
  (baseline, run) = each((shared, shared + rest), (shared + rest, shared))
  later = compare_runs([aged(1, baseline), aged(2, run)], none, [])[1]
  expect later.outcome == :no_change and figures(later) == (shared.size, 0.0, 0.0, 0.0)
}
