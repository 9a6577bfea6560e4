import ./fixtures { ramp, spelled, troughs_of, with_noise }

fn marked(heights: [F64]) -> List<Trough> {
  var troughs = troughs_of(heights)
  mark_small_jumps(edit troughs)
  troughs
}

test "a jump about as large as the band of noise is found, near where it is" (seed: u8) {
  troughs = marked(with_noise(ramp(70, 500.0, 0.0) + ramp(30, 530.0, 0.0), 10.0, seed))
  expect troughs[67].level == 0 and troughs[72].level == 1 and troughs[99].level == 1
}

test "a noisy leak has no small jump" (seed: u8) {
  expect spelled(marked(with_noise(ramp(60, 500.0, 1.0), 10.0, seed))) == "0".repeat(60)
}

test "a bend is no jump" {
  expect spelled(marked(ramp(30, 500.0, 0.0) + ramp(30, 500.0, 4.0))) == "0".repeat(60)
}

test "a late climb is no jump, and doesn't hide an earlier one" {
  heights = ramp(30, 500.0, 0.0) + ramp(30, 503.0, 0.0) + ramp(12, 553.0, 50.0)
  expect spelled(marked(heights)) == "0".repeat(30) + "1".repeat(42)
}
