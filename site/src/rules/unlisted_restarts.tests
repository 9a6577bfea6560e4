import ./fixtures { ramp, sawtooth, with_noise }
import ./runs { Recording, find_runs }

test "a floor that's merely noisy has no suspects" (seed: u8) {
  readings = sawtooth(with_noise(ramp(200, 500.0, 0.0), 100.0, seed))
  expect suspect_restarts(find_runs(Recording { readings })[0]).is_empty()
}
