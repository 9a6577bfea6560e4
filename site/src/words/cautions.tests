import ../rules/fixtures { even_leak, finding_for, ramp }
import ../rules/readings { day }

test "a distant forecast, an odd last trough and a quickening leak each get a caution" {
  expect cautions(finding_for(even_leak(), limit: 700.0)).is_empty()
  expect cautions(finding_for(even_leak()))
    == ["That's a long way to look ahead from 2.5 days of troughs."]
  expect cautions(finding_for(even_leak() + [900.0], limit: none))[0].starts_with("The last trough")

  // A plain quickening is measured from where it began, so only one that's lost in a wobble needs
  // it.
  quickening = ramp(20, 500.0, 1.0) + ramp(10, 520.0, 5.0)
  expect cautions(finding_for(quickening, limit: none)) == [
    "With no request counts, this may be only a quiet or busy spell. Over the whole stretch the floor moved +8.97 MB a day, jumps aside.",
  ]

  faint = List.filled_by(120, i => 500.0 + 0.1 * F64(i + 3 * max(0, i - 80)) + F64(5 * (i % 2)))
  expect cautions(finding_for(faint, limit: none))[0].starts_with("The leak is speeding up.")
}

test "growth that was given back isn't an all-clear once the floor is climbing again" {
  expect cautions(finding_for(even_leak() + ramp(5, 500.0, 10.0))).is_empty()
  expect cautions(finding_for(even_leak() + ramp(6, 500.0, 10.0)))
    == ["The floor is climbing again. If no further drop comes, that's a leak."]
}

test "a distant forecast, an odd last trough and an ended run get no warning sign" {
  finding = each(
    finding_for(even_leak()),
    finding_for(even_leak() + [900.0], limit: none),
    finding_for(even_leak(), restarts: [3 * day]),
  )

  expect cautions(finding).size == 1 and not is_unsure(finding)
}
