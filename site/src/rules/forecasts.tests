import ./fixtures { floor_of, ramp, troughs_of }

test "the peaks are forecast from the latest teeth" {
  var troughs = troughs_of(ramp(31, 500.0, 10.0))
  for edit trough in troughs[21..] { trough.peak += 300.0 }

  // The floor ends at 800 MB, under teeth of 400 MB, and climbs 40 MB a day.
  expect project(floor_of(troughs), 2000.0, 1.0).peak_days() == 20.0
}
