// Puts a comparison of runs into words.
import ./format
import ../rules/ages { AgedRun }
import ../rules/conclusions { conclude }
import ../rules/gaps { fewest_gaps }
import ../rules/outcomes { Compared, Outcome, Served }

pub data Blame { headline: Text, details: List<Text>, cautions: List<Text> = [] }

pub fn blame(runs: [Compared]) -> Blame {
  match conclude(runs) {
    :nothing_compared => Blame { headline: "No run could be compared", details: missing(runs) }
    :no_worse(last) => no_worse(runs, last)
    :worse(earliest, first, last) => worse(runs, earliest, first, last)
  }
}

fn no_worse(runs: [Compared], last: Int) -> Blame {
  [baseline] = with_outcome(runs, :baseline) else panic("a run was compared with no baseline")
  latest = runs[last].run
  Blame {
    headline: "Run {latest.number} is no worse than run {baseline.number}",
    details: [restart_of(baseline), restart_of(latest)] + skipped(runs[last + 1..]),
    cautions: ["That doesn't rule out a leak that both have, or one that's too slow to show yet."],
  }
}

fn worse(runs: [Compared], earliest: Int, first: Int, last: Int) -> Blame {
  var cautions = List<Text>()
  if first == last { cautions.push("That rests on one run, so it may be chance.") }

  unsure = runs[first..=last].filter(it => it.may_be_traffic()).map(it => it.run)
  if not unsure.is_empty() {
    cautions.push(
      "Request counts don't cover both the baseline and {listed(unsure)}, so traffic may explain it."
    )
  }

  // A process that left no readings is no run, but its deploy may still be the one to blame.
  for i in earliest..=first {
    (some(ended), some(began)) = (runs[i - 1].run.ended_at, runs[i].run.started_at) else continue
    if ended == began { continue }
    cautions.push(
      "There are no readings from the restart on {format.moment(ended)} to the one on {format.moment(began)}, so it may have begun with an earlier restart."
    )
  }

  (from, to) = (runs[earliest].run.number, runs[first].run.number)
  var details = runs[earliest..=first].map(it => restart_of(it.run))
  if runs[first].served is some(served) {
    details.push("At the ages compared, run {to} {requests_of(served)}.")
  }

  Blame {
    headline: if from == to {
      "Worse since run {to}"
    } else {
      "Worse since one of runs {from} to {to}"
    },
    details: details + skipped(runs[last + 1..]),
    cautions,
  }
}

fn restart_of(run: AgedRun) -> Text {
  start = run.started_at else panic("a run with no start was compared")
  note = if run.note.is_empty() { "." } else { ": {run.note}" }
  "Run {run.number} began on {format.moment(start)}{note}"
}

fn requests_of(served: Served) -> Text {
  "served {format.count(served.run)} requests, and the baseline {format.count(served.baseline)}"
}

fn skipped(runs: [Compared]) -> List<Text> {
  [Outcome.too_little_overlap, :traffic_differs].filter_map(outcome => {
    found = with_outcome(runs, outcome)
    if found.is_empty() { none } else { "Skipped {listed(found)}: {outcome.label}." }
  })
}

fn missing(runs: [Compared]) -> List<Text> {
  var lines = List<Text>()
  if with_outcome(runs, :baseline) is [baseline] {
    if baseline.number == runs[runs.size - 1].run.number {
      lines.push("A run after the baseline is needed, and run {baseline.number} is the last.")
    }
  } else {
    lines.push("A baseline needs a listed restart and six counted troughs, and no run has both.")
  }

  if runs.any(it => it.outcome == :too_little_overlap) {
    lines.push("Six troughs at shared ages are needed.")
  }

  if runs.any(it => it.outcome == :traffic_differs) {
    lines.push("Traffic that's more like the baseline's is needed.")
  }

  unknown = with_outcome(runs, :start_unknown)
  lines + skipped(runs) + unknown.map(run => "List the restart that began run {run.number}.")
}

// This goes beside a run's result.
pub fn remark(run: Compared) -> Text {
  var parts = List<Text>()
  if run.outcome == :start_unknown { parts.push("List the restart that began it.") }
  if run.outcome == :too_little_overlap {
    parts.push("It has {run.gap_count} of the {fewest_gaps} troughs that it needs at shared ages.")
  }

  if run.outcome == :grows_faster and run.overlap is some(overlap) {
    parts.push("By {format.size(overlap.per_day)} a day.")
  }

  if (run.outcome.is_worse() or run.outcome == :traffic_differs) and run.served is some(served) {
    parts.push("It {requests_of(served)}.")
  }

  if run.may_be_traffic() { parts.push("Traffic may explain it.") }
  parts.join(" ")
}

fn with_outcome(runs: [Compared], outcome: Outcome) -> List<AgedRun> {
  runs.filter(it => it.outcome == outcome).map(it => it.run)
}

fn listed(runs: [AgedRun]) -> Text {
  (first, last) = (runs[0].number, runs[runs.size - 1].number)
  if first == last { return "run {first}" }
  if runs.size > 2 and last - first == runs.size - 1 { return "runs {first} to {last}" }
  "runs {runs[..runs.size - 1].map(run => "{run.number}").join(", ")} and {last}"
}
