import ./readings { Reading, hour }

// Each pair is an age in hours, and a size.
fn counted(troughs: [(Int, F64)]) -> List<Counted> {
  troughs.map(((hours, megabytes)) => {
    Counted { age: hours * hour, reading: Reading { at: hours * hour, megabytes } }
  })
}

test "gaps are from the baseline's straight lines, and stop at its first and last troughs" {
  baseline = counted([(4, 500.0), (8, 600.0), (16, 560.0)])
  run = counted([(3, 900.0), (4, 501.0), (5, 500.0), (14, 600.0), (16, 565.0), (17, 900.0)])
  expect find_gaps(run, baseline).map(gap => (gap.age / hour, gap.height, gap.megabytes))
    == [(4, 500.0, 1.0), (5, 525.0, -25.0), (14, 570.0, 30.0), (16, 560.0, 5.0)]
  expect find_gaps(run, []).is_empty() and find_gaps([], baseline).is_empty()
}

test "the thirds are rounded down, and give their medians" {
  // Of eleven gaps, three are in a third. Their median ages are 2 and 50 hours.
  hours = [1, 2, 6, 7, 8, 9, 10, 11, 12, 50, 60]
  sizes = [90.0, 10.0, 0.0, 50.0, 50.0, 50.0, 50.0, 50.0, 40.0, 500.0, 30.0]
  gaps = List.filled_by(11, i => {
    Gap { age: hours[i] * hour, height: 100.0 * F64(i), megabytes: sizes[i] }
  })

  expect measure(gaps) == Overlap {
    from: hour,
    to: 60 * hour,
    early: 10.0,
    late: 40.0,
    tolerance: 30.0,
    per_day: 15.0,
  }

  expect measure(gaps[..6]) is not none and measure(gaps[..5]) is none
}
