import ../helpers { Deploy, deploys, healthy, leaking, straight }
import ../input/paste { Paste }
import ../rules/outcomes { compared }

const chance = "That rests on one run, so it may be chance."
const build_412 = "Run 4 began on Dec 10 00:00: build 412"

fn blame_for(runs: [Deploy]) -> Blame { blame(compared(deploys(runs))) }

// These are three healthy runs and two that leak, with those counts beside their readings.
fn with_counts(counts: [Int]) -> Blame {
  blame_for(List.filled_by(5, i => {
    if i < 3 { healthy(count: counts[i]) } else { leaking(count: counts[i]) }
  }))
}

fn without_first_restart(runs: [Deploy]) -> Paste {
  paste = deploys(runs)
  Paste { ..paste, restarts: paste.restarts.lines()[1..].join("\n") }
}

test "the first of a row of worse runs is named, with its restart and note" {
  expect blame_for([healthy(), healthy(), healthy(), leaking(), leaking()]) == Blame {
    headline: "Worse since run 4",
    details: [build_412],
    cautions: [
      "Request counts don't cover both the baseline and runs 4 and 5, so traffic may explain it.",
    ],
  }
}

test "a last run that's no worse gives no all-clear" {
  expect blame_for([healthy(), leaking(), healthy()]) == Blame {
    headline: "Run 3 is no worse than run 1",
    details: ["Run 1 began on Dec 1 00:00.", "Run 3 began on Dec 7 00:00."],
    cautions: ["That doesn't rule out a leak that both have, or one that's too slow to show yet."],
  }
}

test "a row of one run may be chance" {
  levels = [1000.0, 1030.0, 1031.0, 969.0].map(height => straight(height))
  found = blame_for(levels + [straight(910.0, 10.0)])
  expect found.headline == "Worse since run 5" and found.cautions[0] == chance
}

test "a short run just before the row is named with it" {
  found = blame_for([healthy(), healthy(), healthy(), leaking(5), leaking()])
  expect found.headline == "Worse since one of runs 4 to 5" and found.cautions[0] == chance
  expect found.details == [build_412, "Run 5 began on Dec 13 00:00."]
  expect blame_for([healthy(), healthy(), healthy(), leaking(6), leaking()]).headline
    == "Worse since run 4"
}

test "runs whose traffic differs are skipped" {
  expect with_counts([100, 100, 100, 150, 100]) == Blame {
    headline: "Worse since run 4",
    details: [
      build_412,
      "At the ages compared, run 4 served 3,300 requests, and the baseline 2,200.",
    ],
  }

  expect with_counts([100, 100, 100, 200, 100]).headline == "Worse since one of runs 4 to 5"
  expect with_counts([100, 100, 50, 100, 100]).headline == "Worse since one of runs 3 to 4"
  expect with_counts([100, 100, 100, 100, 200]).details == [
    build_412,
    "At the ages compared, run 4 served 2,200 requests, and the baseline 2,200.",
    "Skipped run 5: Traffic differs.",
  ]

  busy = with_counts([100, 100, 100, 200, 200])
  expect busy.headline == "Run 3 is no worse than run 1"
  expect busy.details[2..] == ["Skipped runs 4 and 5: Traffic differs."]
}

test "skipped runs are listed only after the last one that remains" {
  (short, busy) = (healthy(5), leaking(count: 200))
  runs = [healthy(count: 100), short, healthy(), short, busy, busy, busy, short, short]
  expect blame_for(runs).details[2..]
    == ["Skipped runs 4, 8 and 9: Too little overlap.", "Skipped runs 5 to 7: Traffic differs."]
}

test "a restart that left no readings may be the one to blame" {
  var paste = deploys([healthy(count: 1), leaking(count: 1), leaking(count: 1)])
  paste.restarts += "2026-12-04 00:00\n2026-12-06 23:00\n"
  expect blame(compared(paste)).cautions.is_empty()
  paste.restarts += "2026-12-03 23:00 # build 409\n"
  expect blame(compared(paste)).cautions == [
    "There are no readings from the restart on Dec 3 23:00 to the one on Dec 4 00:00, so it may have begun with an earlier restart.",
  ]
}

test "if no run could be compared, it says what's missing" {
  (paste, details) = each(
    (
      deploys([healthy(), healthy(5)]),
      "Six troughs at shared ages are needed. Skipped run 2: Too little overlap.",
    ),
    (
      deploys([healthy(count: 100), healthy(count: 50)]),
      "Traffic that's more like the baseline's is needed. Skipped run 2: Traffic differs.",
    ),
    (
      deploys([healthy(5), healthy(5)]),
      "A baseline needs a listed restart and six counted troughs, and no run has both.",
    ),
    (
      without_first_restart([healthy(), healthy()]),
      "A run after the baseline is needed, and run 2 is the last. List the restart that began run 1.",
    ),
  )

  found = blame(compared(paste))
  expect found.headline == "No run could be compared" and found.details.join(" ") == details
}

// A run sits higher, grows faster or repeats the baseline, with that count beside each reading.
type Change = higher | faster | same
type Count = Int where 60 <= it <= 170
type LaterRuns = List<(Change, Count?)> where 1 <= it.size <= 3

// There are 22 readings after the first gap, up to the last.
fn figures(count: Int) -> Text {
  "served {(22 * count).with_commas()} requests, and the baseline 2,200."
}

test "whatever is called worse comes with its requests, or else with a caution" (later: LaterRuns) {
  var runs: List<Deploy> = [Deploy { ..straight(500.0), count: 100 }]
  for (change, count) in later {
    run = straight(
      if change == :higher { 600.0 } else { 500.0 },
      if change == :faster { 10.0 } else { 0.0 },
    )
    runs.push(Deploy { ..run, count: count.map(it => Int(it)) })
  }

  results = compared(deploys(runs))
  for i, result in results {
    has_figures = result.outcome is :grows_faster | :sits_higher | :traffic_differs
    if has_figures and runs[i].count is some(count) {
      expect remark(result).ends_with("It {figures(count)}")
    } else {
      expect not remark(result).contains("served")
      expect remark(result).contains("Traffic may explain it.") == has_figures
    }
  }

  var expected = List<Text>()
  if conclude(results) is :worse(_, first, _) and runs[first].count is some(count) {
    expected.push("At the ages compared, run {first + 1} {figures(count)}")
  }

  found = blame(results)
  expect found.details.filter(line => line.contains("served")) == expected
  expect not found.cautions.any(line => line.contains("served"))
}
