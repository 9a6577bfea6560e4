import ./ages { AgedRun }
import ./outcomes { Outcome }

// The baseline is at position 0.
fn after_baseline(outcomes: [Outcome]) -> Conclusion {
  all = [Outcome.baseline] + outcomes
  conclude(all.map(outcome => Compared { run: AgedRun { number: 0, started_at: 0 }, outcome }))
}

test "the last run that wasn't skipped decides" {
  (good, skipped) =
    (each(Outcome.no_change, :sits_lower), each(Outcome.too_little_overlap, :traffic_differs))
  expect after_baseline([]) == :nothing_compared and after_baseline([skipped]) == :nothing_compared
  expect after_baseline([:grows_faster, good, skipped]) == :no_worse(2)
  expect after_baseline([good, :sits_higher, skipped]) == :worse(2, 2, 2)
}

test "a row of worse runs is broken by one that isn't worse, but not by one that's skipped" {
  (worse, skipped) =
    (each(Outcome.grows_faster, :sits_higher), each(Outcome.too_little_overlap, :traffic_differs))
  expect after_baseline([worse, :no_change, worse, worse]) == :worse(3, 3, 4)
  expect after_baseline([worse, skipped, worse]) == :worse(1, 1, 3)
  expect after_baseline([skipped, :sits_lower, skipped, skipped, worse]) == :worse(3, 5, 5)
  expect after_baseline([skipped, worse]) == :worse(1, 2, 2)
}
