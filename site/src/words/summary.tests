import ./cautions { cautions }
import ../rules/fixtures { even_leak, finding_for, ramp }
import ../rules/readings { day }

fn last_fact(finding: Finding) -> Text {
  fact = limit_fact(finding)
  "{fact.label}: {fact.value}. {fact.note}"
}

test "a level floor's headline names what did make it grow" {
  level = ramp(8, 500.0, 0.0)
  expect headline(finding_for(level)) == "The floor is level"
  expect headline(finding_for([200.0, 400.0] + level)) == "A warm-up, and no sign of a leak"
  expect headline(finding_for(level + ramp(8, 700.0, 0.0)))
    == "A one-time jump, and no sign of a leak"
}

test "a limit may be far, near, passed, out of sight or missing" {
  expect last_fact(finding_for(even_leak()))
    == "Reaches the limit: Feb 7, 1970. 35 days after the last fitted trough. The peaks touch it after 10 days."
  expect limit_fact(finding_for(even_leak(), limit: 620.0)).value == "Jan 4, 1970 06:00"
  expect last_fact(finding_for(even_leak(), limit: 590.0))
    == "Reaches the limit: Already. The floor is at 600 MB."
  expect limit_fact(finding_for(even_leak(), limit: 1e12)).value == "In over ten years"
  expect limit_fact(finding_for(even_leak(), limit: none)).note
    == "Enter a memory limit to get one."
}

test "a run that has ended is spoken of in the past" {
  finding = finding_for(even_leak(), restarts: [3 * day])
  expect limit_fact(finding).label == "Would have reached the limit"
  expect cautions(finding) == ["This run ended in a restart on Jan 4 00:00."]
}
