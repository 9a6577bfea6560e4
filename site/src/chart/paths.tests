import ./frame { Scale }
import ../rules/findings { Stretch }

// A pixel is a minute wide and a megabyte tall.
const small = Frame {
  window: Stretch { from: 0, to: 9 * minute },
  left: 0.0,
  right: 9.0,
  up: Scale { low: 0.0, high: 100.0, start: 100.0, end: 0.0 },
}

test "a crowded column keeps its highest and lowest readings, in order" {
  values = [50.0, 90.0, 60.0, 10.0, 40.0, 30.0]
  readings = List.filled_by(6, i => Reading { at: i * 12_000, megabytes: values[i] })
  expect line_through(sawtooth_spots(readings, small)) == "M0.2,10.0L0.6,90.0L1.0,70.0"
}

test "traffic is drawn as requests a minute, and only where it's known" {
  totals = [Total { at: 0, requests: 0.0 }, Total { at: 3 * minute, requests: 60.0 }]
  expect traffic_rates(totals, small).map(rate => rate.per_minute) == [20.0, 20.0]
}

test "no spots make an empty path" { expect line_through([]) + area_under([], 9.0) == "" }
