import random
import ./fixtures { ramp }
import ./readings { minute }
import ../helpers { december_sizes, gist, pasted_finding }

fn run_of(values: [Int]) -> List<Reading> {
  List.filled_by(values.size, i => Reading { at: i * minute, megabytes: F64(values[i]) })
}

fn lows(values: [Int], smallest: F64) -> List<Int> {
  find_clearings(run_of(values), smallest).map(clearing => clearing.low)
}

test "each tooth gives its peak and its low point" {
  found = find_clearings(run_of([100, 150, 200, 110, 160, 210, 120, 170]), 50.0)
  expect found == [Clearing { peak: 2, low: 3 }, Clearing { peak: 5, low: 6 }]
}

test "a wobble on the way up is no clearing" {
  expect lows([100, 150, 140, 200, 110, 160], 50.0) == [4]
}

test "a clearing that stumbles on the way down has one low point" {
  expect lows([300, 200, 210, 100, 200], 50.0) == [3]
}

test "a fall of exactly the smallest size counts" {
  expect lows([150, 100, 150, 101, 150], 50.0) == [1]
}

test "the first of several equal lows is the trough" {
  expect lows([200, 100, 100, 100, 200], 50.0) == [1]
}

test "neither the first reading nor an unfinished fall is a trough" {
  expect lows([100, 200, 300, 100, 110], 50.0).is_empty()
  expect lows([], 50.0).is_empty()
}

test "every tooth of a sawtooth is found, whatever their lengths" (lengths: List<u8>) {
  var values: List<Int> = [900]
  var expected = List<Int>()
  for length in lengths {
    expected.push(values.size)
    steps = Int(length) % 20 + 1
    for step in 0..=steps { values.push(500 + 400 * step / steps) }
  }

  expect lows(values, guess_smallest_clearing(run_of(values))) == expected
}

test "the guess follows the teeth, and not the wobbles or a glitch" {
  var values = List<Int>()
  for _ in 0..30 {
    values.extend([5000, 5040, 5030, 5070, 5060, 5100, 5090, 5200])
  }

  expect guess_smallest_clearing(run_of(values)) == 80.0
  values[99] = 0
  expect guess_smallest_clearing(run_of(values)) == 80.0
}

test "memory that only wobbles has no clearings" {
  values = List.filled_by(50, i => 5000 + 20 * (i % 2))
  expect lows(values, guess_smallest_clearing(run_of(values))).is_empty()
}

fn guessed_lows(values: [Int]) -> List<Int> {
  lows(values, guess_smallest_clearing(run_of(values)))
}

// The heap holds 2,000 MB. Its floor rests at `from`, and then goes from `to` up to `last`.
type Height = Int where 200 <= it <= 1880
type Teeth = Int where 3 <= it <= 80
type Filling { from: Height, rest: Teeth, to: Height, climb: Teeth, last: Height }

fn Filling.floors(self) -> List<Int> {
  heights = [@from, @to, @last].map(height => Int(height)).sorted()
  gain = heights[2] - heights[1]
  List.filled(@rest, heights[0]) + List.filled_by(@climb, i => heights[1] + gain * (i + 1) / @climb)
}

type Wobble = Int where 0 <= it <= 20

test "in a heap of a fixed size, each tooth is marked however they shrink, and no wobble is" (
  filling: Filling,
  wobble: Wobble,
) {
  floors = filling.floors()
  var values = floors.flat_map(floor => [2000, floor, floor + 22, floor + 22 - wobble]) + [2000]

  // Clearing may stop, with memory stuck at the top or going on past it.
  climb = each(0, 25)
  values.extend(List.filled_by(each(0, 60), i => 2000 + climb * (i / 2) - wobble * (i % 2)))
  expect guessed_lows(values) == List.filled_by(floors.size, i => 4 * i + 1)
}

// Each reading finds this much more garbage, and is off by about this much.
type Garbage = Int where 10 <= it <= 40
type Noise = Int where 0 <= it <= 10

test "a noisy heap that fills right up has its plain teeth marked, and none of its noise" (
  garbage: Garbage,
  noise: Noise,
  seed: u8,
) {
  var dice = random.new(seed), values = List<Int>(), used = 500
  var clearings = Map<Int, Int>()
  for i in 0..3000 {
    floor = (i - 800).clamp(500, 2000)
    used += garbage
    if used > 2000 {
      used = floor
      if floor < 2000 { clearings[i] = 2000 - floor }
    }

    values.push(used + (F64(noise) * dice.normal()).to_int_clamped())
  }

  // Noise may put the low point a few readings after its clearing.
  marked = guessed_lows(values)
  expect marked.all(low => [0, 1, 2, 3, 4].any(late => clearings.has(low - late)))
  expect clearings.all((at, size) => size < 250 or marked.any(low => 0 <= low - at <= 4))
}

test "noise in a quiet spell isn't taken for teeth that have shrunk" (noise: Noise, seed: u8) {
  var dice = random.new(seed)
  (idle, teeth) = (each(600, 1200, 2000), List.filled(20, 0).flat_map(_ => [2000, 500]))
  quiet = List.filled_by(500, _ => idle + (F64(noise) * dice.normal()).to_int_clamped())
  after = each(0, 40)
  expect guessed_lows(teeth + [2000] + quiet + teeth[..after] + [2000]).size
    == 20 + after / 2 + (if idle < 2000 { 1 } else { 0 })
}

type Dip = Int where 1 <= it <= 79

test "nor is a dip at the top of a full tooth, however often it comes" (dip: Dip, teeth: Teeth) {
  (period, dips) =
    (each(1, 7, 100), List.filled(each(1, 2, 5), [700, 700 - dip]).flat_map(it => it))
  values = List.filled_by(teeth + 20, i => i).flat_map(i => {
    (if i % period == 0 { dips } else { List<Int>() }) + [700, 500]
  })

  expect guessed_lows(values + [700]).map(low => values[low]) == List.filled(teeth + 20, 500)
}

test "a leak is still followed when the heap is nearly full, and its teeth have shrunk" {
  (heights, expected) = each(
    (
      ramp(60, 500.0, 0.0) + ramp(24, 1500.0, 15.0),
      "A leak | +90 MB a day | Can't tell | Dec 17, 2026",
    ),
    (
      ramp(60, 500.0, 15.0) + ramp(12, 1425.0, 40.0),
      "A leak | +240 MB a day | Can't tell | Dec 13, 2026 18:18",
    ),
  )

  // Every peak is 2,000 MB.
  finding = pasted_finding(december_sizes(heights.flat_map(height => [2000.0, height]) + [2000.0]))
  expect gist(finding) == expected
  expect finding.troughs.map(trough => trough.megabytes()) == heights
}
