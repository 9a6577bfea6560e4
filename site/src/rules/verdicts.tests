import ./fixtures { floor_of, ramp, troughs_of, warming, with_noise, with_requests }

// With no stretch around it, only the floor and its run can decide.
fn verdict_on(troughs: [Trough], run: [Trough] = []) -> Verdict {
  judge(floor_of(troughs), [], [], run)
}

fn verdict(heights: [F64]) -> Verdict { verdict_on(troughs_of(heights)) }

test "a straight floor is rising, level or falling" {
  expect verdict(ramp(6, 500.0, 1.0)) == :rising
  expect verdict(ramp(6, 500.1, 0.0)) == :level
  expect verdict(ramp(6, 500.0, -1.0)) == :falling
}

test "a rise that is lost in the noise, or is under a thousandth, is level" {
  expect verdict([500.0, 530.0, 490.0, 535.0, 505.0, 531.0]) == :level
  expect verdict(ramp(11, 1000.0, 0.09)) == :level
  expect verdict(ramp(11, 1000.0, 0.11)) == :rising
}

test "a noisy leak is rising" (seed: u8) {
  expect verdict(with_noise(ramp(60, 500.0, 1.0), 10.0, seed)) == :rising
}

test "a floor that has stopped climbing has leveled off" {
  expect verdict(ramp(20, 500.0, 5.0) + ramp(10, 600.0, 0.0)) == :leveled_off
}

test "a leak that only pauses because the traffic does is still rising" {
  heights = ramp(20, 500.0, 5.0) + ramp(10, 600.0, 0.1)
  expect verdict_on(with_requests(troughs_of(heights), heights)) == :rising
}

test "growth that a drop takes back is no leak" {
  var troughs = troughs_of(ramp(8, 500.0, 10.0) + ramp(4, 500.0, 10.0))
  for edit trough in troughs[8..] { trough.level = 1 }
  expect verdict_on(troughs) == :given_back
}

test "a drop has to take back half of the growth" {
  // The floor grows by 110 MB.
  (drop, expected) = each((54.0, Verdict.rising), (56.0, Verdict.given_back))
  var troughs = troughs_of(ramp(8, 500.0, 10.0) + ramp(4, 580.0 - drop, 10.0))
  for edit trough in troughs[8..] { trough.level = 1 }
  expect verdict_on(troughs) == expected
}

fn verdict_after_warm_up(heights: [F64]) -> Verdict {
  var run = troughs_of(heights)
  for edit trough in run[..20] { trough.is_in_warm_up = true }
  verdict_on(run[20..], run: run)
}

test "a climb that goes on fading is still warm-up, and one that doesn't is rising" {
  expect verdict_after_warm_up(warming(50, 20.0)) == :warming_up
  expect verdict_after_warm_up(warming(50, 4.0, leak: 2.0)) == :rising
}
