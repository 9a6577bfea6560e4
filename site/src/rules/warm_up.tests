import ./fixtures { floor_of, ramp, spelled, troughs_of, warming, with_noise }
import ./jumps { mark_jumps }
import ../helpers { december, gist, pasted_finding }

fn marked(heights: [F64]) -> List<Trough> {
  var troughs = troughs_of(heights)
  mark_jumps(edit troughs)
  mark_warm_up(edit troughs)
  troughs
}

test "a climb that ends in a level floor is warm-up" {
  expect spelled(marked([300.0, 420.0, 480.0] + ramp(9, 500.0, 0.0))) == "www000000000"
  expect spelled(marked([300.0] + ramp(6, 500.0, 0.0))) == "w000000"
}

test "a cache that fills slowly and then stops is warm-up too" {
  expect spelled(marked(ramp(15, 350.0, 10.0) + ramp(15, 500.0, 0.0)))
    == "w".repeat(15) + "0".repeat(15)
}

test "an early step is warm-up, and no jump" {
  expect spelled(marked(ramp(3, 300.0, 0.0) + ramp(60, 500.0, 0.0))) == "www" + "1".repeat(60)
}

test "a straight, noisy leak has no warm-up" (seed: u8) {
  expect spelled(marked(with_noise(ramp(60, 500.0, 3.0), 10.0, seed))) == "0".repeat(60)
}

test "the leak under a warm-up is measured to within a tenth" (seed: u8) {
  troughs = marked(with_noise(warming(80, 3.0, leak: 2.5), 8.0, seed))
  expect floor_of(steady_ones(troughs)).per_day().is_near(10.0, 1.0)
}

test "a leak that begins late has no warm-up" {
  expect spelled(marked(ramp(20, 500.0, 0.0) + ramp(20, 500.0, 4.0))) == "0".repeat(40)
}

test "a later climb neither hides a warm-up nor passes for one" {
  later = ramp(10, 500.0, 0.0) + ramp(18, 510.0, 10.0)
  expect spelled(marked([300.0, 420.0, 480.0] + later)) == "www" + "0".repeat(28)
  expect spelled(marked(later + ramp(56, 680.0, 0.0))) == "0".repeat(84)
}

test "a day-old process whose gains fade is warming up" {
  finding = pasted_finding(december([500.0, 580.0, 630.0, 660.0, 680.0, 690.0, 696.0]))
  expect gist(finding) == "Still warming up | No forecast"
  expect finding.growth().warm_up == 196.0 and finding.growth().steady == 0.0
}
