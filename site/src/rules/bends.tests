import random
import ./fixtures { bent, ramp, troughs_of, with_noise, with_requests }
import ./readings { hour }
import ../helpers { december, gist, pasted_finding }

// Spells each bend as its trough's position, and whether the floor gets faster or slower there.
fn spelled(troughs: [Trough]) -> Text {
  find_bends(troughs)
    .map(bend => "{bend.at / (6 * hour)}{if bend.is_faster { "+" } else { "-" }}")
    .join(" ")
}

fn bends(heights: [F64]) -> Text { spelled(troughs_of(heights)) }

test "each change of pace is found at its trough" {
  expect bends(bent([(47, 0.0), (18, 10.0), (18, 0.0)])) == "47+ 65-"
  expect bends(bent([(30, 0.0), (10, 10.0), (10, -10.0), (20, 0.0), (8, 5.0)])) == "30+ 40- 50+ 70+"
  expect bends([]) == "" and bends(ramp(84, 500.0, 3.3)) == ""
}

test "a change has to move the floor by a thousandth, and the faster pace by a quarter" {
  expect bends(bent([(40, 0.0), (10, 0.04)])) == ""
    and bends(bent([(40, 0.0), (10, 0.06)])) == "40+"
  expect bends(bent([(40, 10.0), (40, 8.0)])) == ""
    and bends(bent([(40, 10.0), (40, 7.0)])) == "40-"
}

test "a pace that's too new for a floor has to differ by three quarters" {
  expect bends(bent([(40, 10.0), (3, 20.0)])) == ""
    and bends(bent([(40, 10.0), (3, 50.0)])) == "40+"
}

test "a change has to be seven times the noise" {
  (gain, count) = each((0.3, 0), (0.4, 1))
  var heights = bent([(80, 0.0), (40, gain)])

  // Each trough misses by 2 MB, and the floor climbs by 12 or 16 MB.
  for i in 0..heights.size by 2 { heights[i] += 4.0 }
  expect find_bends(troughs_of(heights)).size == count
}

test "noise bends a straight floor at most twice in a hundred" {
  heights = ramp(each(8, 12, 20, 80), 500.0, each(0.0, 10.0))
  noisy = List.filled_by(100, seed => with_noise(heights, 10.0, seed))
  expect noisy.count(it => bends(it) != "") <= 2
}

test "a floor that keeps swinging has no bend" (phase: u8) {
  period = each(6.0, 12.0, 24.0, 42.0)
  wave =
    List.filled_by(126, i => 500.0 + 20.0 * (360.0 * F64(i + phase) / period).to_radians().sin())
  expect bends(with_noise(wave, 2.0, phase)) == ""
}

test "noise rarely passes for waves" {
  var dice = random.new(1), waves = 0
  for _ in 0..500 {
    troughs = troughs_of(List.filled_by(60, _ => 500.0 + 3.0 * dice.normal()))
    if noise_of_waves(troughs) > 0.0 { waves += 1 }
  }

  expect waves <= 1
}

test "a staircase is one climb" {
  stairs = List.filled_by(40, i => 500.0 + 50.0 * F64(i / 8))
  expect bends(stairs) == ""
  expect find_bends(troughs_of(ramp(60, 500.0, 0.0) + stairs)).map(bend => bend.is_faster) == [true]
}

test "a quiet spell is no bend, whether the leak follows time or traffic" {
  quieter = bent([(30, 10.0), (12, 2.0)])
  expect bends(quieter) == "30-"
  expect spelled(with_requests(troughs_of(each(quieter, ramp(43, 500.0, 5.0))), quieter)) == ""
}

test "a leak that begins when the requests stop is a bend" {
  troughs = troughs_of(bent([(30, 0.0), (12, 5.0)]))
  expect spelled(with_requests(troughs, bent([(30, 10.0), (12, 0.0)]))) == "30+"
}

// This is README.md's rule, for two straight legs with no noise. It's none where the rule leaves
// room, since a few troughs may have to part by up to two thousandths.
fn should_count(before: (Int, F64), after: (Int, F64), height: F64) -> Bool? {
  shorter = min(before.0, after.0)
  turn = (after.1 - before.1).abs()
  thousandths = 1000.0 * turn * F64(shorter) / height
  least_turn = (if after.0 < 5 { 0.75 } else { 0.25 }) * max(before.1.abs(), after.1.abs())
  if thousandths < 1.0 or turn < least_turn { return false }
  if thousandths > 2.0 { true } else { none }
}

test "two straight legs have a bend just when the rule says, and at their corner" {
  lengths = [3, 4, 5, 6, 7, 9, 12, 17, 30, 100]
  gains = [-21.0, -5.0, -0.3, 0.0, 0.01, 0.3, 1.0, 5.0, 7.0, 9.0, 21.0, 300.0]
  legs = lengths.flat_map(length => gains.map(gain => (length, gain)))
  for before in legs {
    for after in legs {
      heights = bent([before, after]).map(height => height + 4000.0)
      counts = should_count(before, after, heights[heights.size - 1]) else continue
      corner = "{before.0}{if after.1 > before.1 { "+" } else { "-" }}"
      expect (before, after, bends(heights))
        == (before, after, if counts { corner } else { Text("") })
    }
  }
}

type Gap = Int where 2 <= it <= 8
type Gaps = List<Gap> where 6 <= it.size <= 100

test "a plain change is found among troughs that are unevenly spaced" (before: Gaps, after: Gaps) {
  (first, second) = each((0.0, 2.0), (2.0, 0.0), (1.0, 3.0), (1.0, -0.5))
  var troughs = troughs_of([500.0])
  for i, gap in before + after {
    var next = copy troughs[i]
    next.reading.at += gap * hour
    next.reading.megabytes += F64(gap) * if i < before.size { first } else { second }
    troughs.push(next)
  }

  expect find_bends(troughs) == [Bend { at: before.sum() * hour, is_faster: second > first }]
}

test "a leak that begins or quickens late is measured from then, and has no jump" {
  (heights, expected) = each(
    (bent([(47, 0.0), (36, 10.0)]), "A leak | +60 MB a day | Can't tell | Jan 3, 2027"),
    (bent([(71, 0.0), (12, 50.0)]), "A leak | +300 MB a day | Can't tell | Dec 18, 2026"),
    (bent([(41, 0.0), (42, 10.0)]), "A leak | +60 MB a day | Can't tell | Jan 2, 2027"),
    (
      bent([(59, 1.0), (24, 11.0)]).map(height => height + 1.0),
      "A leak | +66 MB a day | Can't tell | Jan 2, 2027",
    ),
  )

  finding = pasted_finding(december(heights))
  expect gist(finding) == expected
  expect finding.troughs.all(trough => trough.level == 0 and trough.role() == :steady)
}

test "a late leak is found under a wobble" {
  var heights = bent([(47, 0.0), (36, 10.0)])
  for i in 0..heights.size by 2 { heights[i] += 4.0 }
  expect pasted_finding(december(heights)).forecast is some(forecast)
    and 57.0 <= forecast.per_day <= 63.0
}

test "the floor is level up to where a late leak begins" {
  expect gist(pasted_finding(december(bent([(47, 0.0), (36, 10.0)])), until: 4 * 48))
    == "The floor is level | 0 MB a day | No forecast"
}

test "a climb that has stopped gets no forecast" {
  finding = pasted_finding(december(bent([(47, 0.0), (18, 10.0), (18, 0.0)])))
  expect gist(finding) == "It grew, and has leveled off | 0 MB a day | No forecast"
  expect finding.growth().earlier == 180.0 and finding.growth().steady == 0.0
}
