fn split_times(times: [Instant], restarts: [Instant]) -> List<List<Int>> {
  readings = times.map(at => Reading { at, megabytes: 1.0 })
  split_at_restarts(readings, restarts).map(run => run.map(reading => Int(reading.at)))
}

test "a reading at the instant of a restart begins the new run" {
  expect split_times([10, 20, 30, 40], [30]) == [[10, 20], [30, 40]]
}

test "restarts may be unsorted, repeated or outside the readings" {
  expect split_times([10, 20, 30, 40], [99, 35, 15, 15, 12, 1]) == [[10], [20, 30], [40]]
}

test "no readings make no runs" { expect split_times([], [5]).is_empty() }
