import ./paste { parse }
import ../rules/ages { age_run }
import ../rules/conclusions { conclude }
import ../rules/findings { Finding, examine }
import ../rules/fixtures { always }
import ../rules/forecasts { Outlook }
import ../rules/outcomes { Outcome, compare_runs }
import ../rules/runs { find_runs }

// Each test checks that what was put into a simulated server is what the rules get out.
fn findings_for(sample: Sample) -> List<Finding> {
  parsed = parse(sample.server().record())
  expect parsed.problems.is_empty() and parsed.recording.readings.size == 3025
  examine(find_runs(parsed.recording), always, Outlook {})
}

test "the checkout leaks 34 MB per million requests, apart from its jump of 170 MB" {
  finding = findings_for(:checkout)[2]
  floor = finding.floor else panic("there is no floor")
  expect finding.verdict == :rising and floor.driver == :traffic
  expect (floor.line().slope * 1e6).is_near(34.0, 0.5)
  expect floor.jumps().size == 1 and finding.growth().jumps.is_near(170.0, 8.0)
}

test "the scheduler leaks 28 MB a day in both runs" {
  for finding in findings_for(:scheduler) {
    floor = finding.floor else panic("there is no floor")
    expect finding.verdict == :rising and floor.driver == :time
    expect floor.per_day().is_near(28.0, 1.0)
  }
}

test "the search service only warms up" {
  for finding in findings_for(:search) {
    expect finding.verdict != :rising and finding.growth().warm_up > 600.0
    expect finding.growth().jumps == 0.0
  }
}

test "the thumbnailer only jumps, by 410 MB" {
  finding = findings_for(:thumbnails)[0]
  expect finding.verdict == :level and finding.growth().jumps.is_near(410.0, 8.0)
}

test "the ledger leaks 40 MB a day under its deep clearings" {
  finding = findings_for(:ledger)[0]
  floor = finding.floor else panic("there is no floor")
  expect finding.verdict == :rising and floor.per_day().is_near(40.0, 1.0)
  expect floor.troughs.size == finding.troughs.size / 7
}

test "the gateway's last run is too short to judge" {
  verdicts = findings_for(:gateway).map(finding => finding.verdict)
  expect verdicts == [:rising, :rising, :rising, :rising, :too_few]
}

test "every run of the storefront is warming up, and build 412 began a leak of 90 MB a day" {
  recording = parse(Sample.storefront.server().record()).recording
  runs = find_runs(recording)
  findings = examine(runs, always, Outlook {})
  expect findings.size == 11 and findings.all(finding => finding.verdict == :warming_up)

  compared = compare_runs(runs.map(run => age_run(run, recording)), none, recording.totals)
  expect conclude(compared) == :worse(8, 8, 10) and compared[8].run.note == "build 412"
  expect compared[8..].all(run => run.overlap?.per_day.is_near(90.0, 25.0) == true)

  // The weekend is too quiet to clear its runs.
  expect compared[1..8].map(run => run.outcome)
    == List.filled_by(7, i => if i is 4 | 5 { Outcome.traffic_differs } else { :no_change })
}
