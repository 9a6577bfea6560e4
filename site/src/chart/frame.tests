const up = Scale { low: 0.0, high: 1100.0, start: 220.0, end: 0.0 }

test "a scale maps both ways, and has round ticks" {
  expect up.pixel(100.0) == 200.0 and up.value(110.0) == 550.0
  expect up.ticks(50.0) == [0.0, 500.0, 1000.0]
}

test "a scale with no range puts its value in the middle" {
  point = Scale { ..up, low: 1100.0 }
  expect point.pixel(1100.0) == 110.0 and point.ticks(50.0) == [1100.0]
}

test "time ticks fall on round hours" {
  frame = Frame { window: Stretch { from: hour, to: 25 * hour }, left: 0.0, right: 300.0, up }
  expect frame.time_ticks() == [6 * hour, 12 * hour, 18 * hour, 24 * hour]
}
