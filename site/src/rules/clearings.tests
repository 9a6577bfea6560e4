import ./readings { minute }

fn run_of(values: [Int]) -> List<Reading> {
  List.filled_by(values.size, i => Reading { at: i * minute, megabytes: F64(values[i]) })
}

fn lows(values: [Int], smallest: F64) -> List<Int> {
  find_clearings(run_of(values), smallest).map(clearing => clearing.low)
}

test "each tooth gives its peak and its low point" {
  found = find_clearings(run_of([100, 150, 200, 110, 160, 210, 120, 170]), 50.0)
  expect found == [Clearing { peak: 2, low: 3 }, Clearing { peak: 5, low: 6 }]
}

test "a wobble on the way up is no clearing" {
  expect lows([100, 150, 140, 200, 110, 160], 50.0) == [4]
}

test "a clearing that stumbles on the way down has one low point" {
  expect lows([300, 200, 210, 100, 200], 50.0) == [3]
}

test "a fall of exactly the smallest size counts" {
  expect lows([150, 100, 150, 101, 150], 50.0) == [1]
}

test "the first of several equal lows is the trough" {
  expect lows([200, 100, 100, 100, 200], 50.0) == [1]
}

test "neither the first reading nor an unfinished fall is a trough" {
  expect lows([100, 200, 300, 100, 110], 50.0).is_empty()
  expect lows([], 50.0).is_empty()
}

test "every tooth of a sawtooth is found, whatever their lengths" (lengths: List<u8>) {
  var values: List<Int> = [900]
  var expected = List<Int>()
  for length in lengths {
    expected.push(values.size)
    steps = Int(length) % 20 + 1
    for step in 0..=steps { values.push(500 + 400 * step / steps) }
  }

  expect lows(values, guess_smallest_clearing(run_of(values))) == expected
}

test "the guess follows the teeth, and not the wobbles or a glitch" {
  var values = List<Int>()
  for _ in 0..30 {
    values.extend([5000, 5040, 5030, 5070, 5060, 5100, 5090, 5200])
  }

  expect guess_smallest_clearing(run_of(values)) == 80.0
  values[99] = 0
  expect guess_smallest_clearing(run_of(values)) == 80.0
}

test "memory that only wobbles has no clearings" {
  values = List.filled_by(50, i => 5000 + 20 * (i % 2))
  expect lows(values, guess_smallest_clearing(run_of(values))).is_empty()
}
