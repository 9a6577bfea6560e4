import ./fixtures { ramp, sawtooth, spelled }
import ./readings { hour }

test "a trough keeps its reading's time, value and line" {
  totals: List<Total> = [Total { at: 0, requests: 0.0 }, Total { at: 24 * hour, requests: 400.0 }]
  runs = find_runs(Recording { readings: sawtooth([500.25, 510.5]), totals })
  reading = Reading { at: 12 * hour, megabytes: 510.5, line: 4 }
  expect runs[0].troughs[1] == Trough { reading, peak: 1510.5, requests: 200.0 }
}

test "the fall at a restart is no clearing" {
  runs = find_runs(Recording { readings: sawtooth(ramp(5, 500.0, 10.0)), restarts: [17 * hour] })
  expect runs.map(run => run.troughs.map(trough => trough.megabytes()))
    == [[500.0, 510.0], [530.0, 540.0]]
  expect runs[0].ended_at == 17 * hour and runs[1].ended_at is none
}

test "one run can have a warm-up, a stray and a jump" {
  heights =
    [200.0, 400.0] + ramp(6, 500.0, 1.0) + [700.0] + ramp(4, 507.0, 1.0) + ramp(5, 800.0, 1.0)
  expect spelled(find_runs(Recording { readings: sawtooth(heights) })[0].troughs)
    == "ww000000s000011111"
}

test "a chosen size of clearing replaces the guess" {
  recording = Recording { readings: sawtooth(ramp(3, 500.0, 0.0)) }
  expect find_runs(recording, 1000.0)[0].troughs.size == 3
  expect find_runs(recording, 1001.0)[0].troughs.is_empty()
}

test "a run that begins at the instant of a restart wasn't ended by it" {
  runs = find_runs(Recording { readings: sawtooth(ramp(5, 500.0, 10.0)), restarts: [18 * hour] })
  expect runs[0].ended_at == 18 * hour and runs[1].ended_at is none
}
