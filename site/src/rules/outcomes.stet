// Sets each run against the baseline, and gives it a result.
import ./ages { AgedRun }
import ./gaps { Overlap, fewest_gaps, find_gaps, measure, repeats }
import ./traffic { Total }

pub table Outcome    | label: Str {
  start_unknown      | "Start unknown"
  no_baseline        | "No baseline"
  before_baseline    | "Before the baseline"
  baseline           | "Baseline"
  too_little_overlap | "Too little overlap"
  traffic_differs    | "Traffic differs"
  grows_faster       | "Grows faster"
  sits_higher        | "Sits higher"
  sits_lower         | "Sits lower"
  no_change          | "No change"
}

pub fn Outcome.is_worse(self) -> Bool { self is :grows_faster | :sits_higher }
pub fn Outcome.is_no_worse(self) -> Bool { self is :sits_lower | :no_change }

// These are the requests that each served, between the ages of the first and last gaps.
pub data Served { run: F64, baseline: F64 }

pub data Compared {
  run: AgedRun,
  outcome: Outcome,
  gap_count: Int = 0,
  overlap: Overlap? = none,
  served: Served? = none,
}

pub fn Compared.may_be_traffic(self) -> Bool { @outcome.is_worse() and @served is none }

pub fn can_be_baseline(run: AgedRun) -> Bool {
  run.started_at is not none and run.counted.size >= fewest_gaps
}

// `chosen` is the number of the run that's wanted as the baseline.
pub fn compare_runs(runs: [AgedRun], chosen: Int?, totals: [Total]) -> List<Compared> {
  baseline = runs.find_where(run => run.number == chosen and can_be_baseline(run))
    else runs.find_where(can_be_baseline)
  List.filled_by(runs.size, i => {
    if baseline is some(place) and place < i {
      compare(runs[i], runs[place], totals)
    } else {
      Compared { run: runs[i], outcome: why_not_compared(runs[i], i, baseline) }
    }
  })
}

fn why_not_compared(run: AgedRun, place: Int, baseline: Int?) -> Outcome {
  if run.started_at is none { return :start_unknown }
  if baseline is none { return :no_baseline }
  if baseline == place { :baseline } else { :before_baseline }
}

fn compare(run: AgedRun, baseline: AgedRun, totals: [Total]) -> Compared {
  claim if repeats(run.counted, baseline.counted) { not result.outcome.is_worse() }

  gaps = find_gaps(run.counted, baseline.counted)
  overlap = measure(gaps)
    else return Compared { run, outcome: :too_little_overlap, gap_count: gaps.size }

  served = count_requests(run, baseline, overlap, totals)
  var outcome = judge(overlap)
  if served is some(requests) and could_mislead(requests, outcome) { outcome = :traffic_differs }
  Compared { run, outcome, gap_count: gaps.size, overlap, served }
}

fn judge(overlap: Overlap) -> Outcome {
  if exceeds(overlap.late - overlap.early, overlap.tolerance) { return :grows_faster }
  if exceeds(overlap.late, overlap.tolerance) { return :sits_higher }
  if exceeds(-overlap.late, overlap.tolerance) { :sits_lower } else { :no_change }
}

fn count_requests(run: AgedRun, baseline: AgedRun, overlap: Overlap, totals: [Total]) -> Served? {
  Served {
    run: try run.requests_between(overlap.from, overlap.to, totals),
    baseline: try baseline.requests_between(overlap.from, overlap.to, totals),
  }
}

// More traffic can make a healthy run look worse, and less can hide a leak.
fn could_mislead(served: Served, outcome: Outcome) -> Bool {
  if outcome.is_worse() {
    exceeds(served.run, 1.5 * served.baseline)
  } else {
    exceeds(served.baseline, 1.5 * served.run)
  }
}

// The extra billionth keeps a rounding error from breaking an exact tie.
fn exceeds(value: F64, limit: F64) -> Bool { value > 1.000_000_001 * limit }
