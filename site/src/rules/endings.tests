import ./fixtures { floor_of, ramp, troughs_of }

test "a floor that bends upward is speeding up" {
  expect is_speeding_up(floor_of(troughs_of(ramp(20, 500.0, 1.0) + ramp(10, 520.0, 8.0))))
  expect not is_speeding_up(floor_of(troughs_of(ramp(30, 500.0, 1.0))))
}
