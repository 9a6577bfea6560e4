import ./fixtures { floor_of, ramp, troughs_of, with_requests }

const uneven_traffic: List<F64> = [0.0, 100.0, 1000.0, 1100.0, 2000.0, 2100.0, 3000.0]

test "a floor takes six troughs" {
  expect fit_floor(troughs_of(ramp(5, 500.0, 10.0))) is none
  floor = floor_of(troughs_of(ramp(6, 500.0, 10.0)))
  expect floor.per_day() == 40.0 and floor.final_height() == 550.0 and floor.days() == 1.25
}

test "growth in step with uneven requests follows traffic" {
  heights = uneven_traffic.map(total => 500.0 + total / 50.0)
  floor = floor_of(with_requests(troughs_of(heights), uneven_traffic))
  expect floor.driver == :traffic
  expect floor.line().slope.is_near(0.02, 1e-9)
  expect floor.requests_per_day() == 2000.0
  expect floor.per_day().is_near(40.0, 1e-9)
}

test "even growth follows time, if the requests are uneven or there are none" {
  troughs = troughs_of(ramp(7, 500.0, 10.0))
  expect floor_of(with_requests(troughs, uneven_traffic)).driver == :time
  expect floor_of(with_requests(troughs, ramp(7, 0.0, 0.0))).driver == :time
}

test "with even traffic, the two can't be told apart" {
  troughs = with_requests(troughs_of(ramp(7, 500.0, 10.1)), ramp(7, 0.0, 333.3))
  expect floor_of(troughs).driver == :either
}

test "traffic isn't compared unless the counts cover every trough" {
  floor = floor_of(with_requests(troughs_of(ramp(8, 500.0, 10.0)), uneven_traffic))
  expect floor.driver == :unknown and floor.by_traffic is none
}

test "a jump's size leaves out the steady growth" {
  var troughs = troughs_of([500.0, 510.0, 520.0, 830.0, 840.0, 850.0])
  for edit trough in troughs[3..] { trough.level = 1 }
  expect floor_of(troughs).jumps()
    == [Jump { before: troughs[2].reading, after: troughs[3].reading, megabytes: 300.0 }]
}
