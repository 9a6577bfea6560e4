import ../rules/fixtures { finding_for, ramp }
import ../rules/readings { day }

fn last_fact(finding: Finding) -> Text {
  fact = limit_fact(finding)
  "{fact.label}: {fact.value}. {fact.note}"
}

// This floor ends at 600 MB at 18:00 on January 3, 1970, and climbs 40 MB a day.
fn leak() -> List<F64> { ramp(11, 500.0, 10.0) }

test "a level floor's headline names what did make it grow" {
  level = ramp(8, 500.0, 0.0)
  expect headline(finding_for(level)) == "The floor is level"
  expect headline(finding_for([200.0, 400.0] + level)) == "A warm-up, and no sign of a leak"
  expect headline(finding_for(level + ramp(8, 700.0, 0.0)))
    == "A one-time jump, and no sign of a leak"
}

test "a limit may be far, near, passed, out of sight or missing" {
  expect last_fact(finding_for(leak()))
    == "Reaches the limit: Feb 7, 1970. 35 days after the last fitted trough. The peaks touch it after 10 days."
  expect limit_fact(finding_for(leak(), limit: 620.0)).value == "Jan 4, 1970 06:00"
  expect last_fact(finding_for(leak(), limit: 590.0))
    == "Reaches the limit: Already. The floor is at 600 MB."
  expect limit_fact(finding_for(leak(), limit: 1e12)).value == "In over ten years"
  expect limit_fact(finding_for(leak(), limit: none)).note == "Enter a memory limit to get one."
}

test "a run that has ended is spoken of in the past" {
  finding = finding_for(leak(), restarts: [3 * day])
  expect limit_fact(finding).label == "Would have reached the limit"
  expect cautions(finding) == ["This run ended in a restart on Jan 4 00:00."]
}

test "a distant forecast, an odd last trough and a quickening leak each get a caution" {
  expect cautions(finding_for(leak(), limit: 700.0)).is_empty()
  expect cautions(finding_for(leak()))
    == ["That's a long way to look ahead from 2.5 days of troughs."]
  expect cautions(finding_for(leak() + [900.0], limit: none))[0].starts_with("The last trough")

  // A plain quickening is measured from where it began, so only one that's lost in a wobble needs
  // it.
  quickening = ramp(20, 500.0, 1.0) + ramp(10, 520.0, 5.0)
  expect cautions(finding_for(quickening, limit: none)) == [
    "With no request counts, this may be only a quiet or busy spell. Over the whole stretch the floor moved +8.97 MB a day, jumps aside.",
  ]

  faint = List.filled_by(120, i => 500.0 + 0.1 * F64(i + 3 * max(0, i - 80)) + F64(5 * (i % 2)))
  expect cautions(finding_for(faint, limit: none))[0].starts_with("The leak is speeding up.")
}

test "growth that was given back isn't an all-clear once the floor is climbing again" {
  expect cautions(finding_for(leak() + ramp(5, 500.0, 10.0))).is_empty()
  expect cautions(finding_for(leak() + ramp(6, 500.0, 10.0)))
    == ["The floor is climbing again. If no further drop comes, that's a leak."]
}
