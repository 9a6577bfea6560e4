import ./fixtures { bent, finding_for, with_noise }
import ../helpers { december, gist, pasted_finding }

// A climb and a rest are counted in troughs.
type Length = Int where 6 <= it <= 40
type Gain = Int where 3 <= it <= 100
type Rounds = Int where 3 <= it <= 8
type Rhythm { climb: Length, rest: Length, gain: Gain, rounds: Rounds }

// Each round is a rest and then a climb, so three of them make five turns.
fn Rhythm.legs(self) -> List<(Int, F64)> {
  List.filled_by(2 * @rounds, i => if i % 2 == 0 {
    (Int(@rest), 0.0)
  } else {
    (Int(@climb), F64(@gain))
  })
}

const weekdays = Rhythm { climb: 30, rest: 12, gain: 15, rounds: 4 }

test "a rhythm is one leak, wherever in a swing the recording ends" (rhythm: Rhythm, more: u8) {
  round = rhythm.legs()[..2].list()
  heights = bent(rhythm.legs() + round)
  finding = finding_for(heights[..heights.size - more % (rhythm.climb + rhythm.rest)])
  expect finding.verdict == :rising and finding.bend is none
}

test "a rhythm of short spells is one leak too" {
  legs = Rhythm { climb: 6, rest: 6, gain: 40, rounds: 4 }.legs() + [(4, 0.0)]
  expect finding_for(bent(legs)).verdict == :rising
}

test "a rhythm that begins late is a leak since it began" (rhythm: Rhythm, seed: u8) {
  heights = bent([(400, 0.0)] + rhythm.legs() + [(Int(rhythm.rest), 0.0)])
  finding = finding_for(with_noise(heights, 0.2 * F64(rhythm.gain), seed))
  expect finding.verdict == :rising
  since_it_began = heights.size - 400 - rhythm.rest
  expect finding.floor is some(floor) and (floor.troughs.size - since_it_began).abs() <= 3
}

test "a rest ends a rhythm once it has lasted twice as long as the others" {
  expect finding_for(bent(weekdays.legs() + [(each(3..24), 0.0)])).verdict == :rising
  expect finding_for(bent(weekdays.legs() + [(each(24, 60, 300), 0.0)])).verdict == :leveled_off
}

test "a holiday doesn't turn the next weekend into a cure" {
  legs = weekdays.legs() + [(each(18, 24, 36, 42), 0.0), (30, 15.0), (each(3..=12), 0.0)]
  expect finding_for(bent(legs)).verdict == :rising
}

// A run's first weeks would pass for a warm-up if such a long rest followed them.
test "nor does a long one, in a rhythm that began late" {
  holiday = [(each(40, 50, 60, 70, 80), 0.0), (30, 15.0), (each(6, 12), 0.0)]
  expect finding_for(bent([(400, 0.0)] + weekdays.legs() + holiday)).verdict == :rising
}

test "a pace that breaks away from a rhythm is a change" {
  expect finding_for(bent(weekdays.legs() + [(10, 60.0)])).forecast?.per_day == 240.0
  expect finding_for(bent(weekdays.legs() + [(20, -15.0)])).verdict == :falling
}

test "a climb that stops under a wave gets no forecast" {
  phase = each(0..12)
  heights = bent([(40, 0.0), (60, 10.0), (18, 0.0)])
  waved =
    List.filled_by(heights.size, i => heights[i] + 15.0 * F64(30 * (i + phase)).to_radians().sin())
  expect finding_for(waved).forecast is none
}

// The floor gains on 30 of every 42 troughs, and there are four in a day.
test "a rhythm that has been stronger or weaker for weeks is forecast at its new pace" {
  (before, now) = each((15, 45), (45, 15))
  legs = Rhythm { ..weekdays, gain: before }.legs() + Rhythm { ..weekdays, gain: now }.legs()
  forecast = finding_for(bent([(400, 0.0)] + legs + [(12, 0.0)])).forecast
  expect forecast is some(found) and (found.per_day / F64(now)).is_near(4.0 * 30.0 / 42.0, 0.1)
}

test "a rest that stands out from earlier waves doesn't hide the climb after it" {
  waves = [(20, 5.0), (20, -5.0), (20, 5.0), (20, -5.0)]
  heights = bent(waves.list() + [(50, 20.0), (50, 0.0), (8, 5.0)])
  expect finding_for(heights).forecast?.per_day == 20.0
}

// December 1 is a Tuesday. A trough gains 15 MB if its four hours were on a weekday.
fn weekday_leak(count: Int) -> List<F64> {
  bent(List.filled_by(count, i => (1, if (1 + i / 6) % 7 < 5 { 15.0 } else { 0.0 })))[1..].list()
}

test "a leak that rests at weekends is still a leak on its fourth Sunday night" {
  expect gist(pasted_finding(december(weekday_leak(120))))
    == "A leak | +64.4 MB a day | Can't tell | Dec 24, 2026"
  expect gist(pasted_finding(december(weekday_leak(162))))
    == "A leak | +64.3 MB a day | Can't tell | Already"
}

// The fifth turn is at trough 108, and takes three more to show. A week gains 450 MB.
test "from its fifth turn on, it's measured as a whole, wherever the recording ends" {
  finding = pasted_finding(december(weekday_leak(each(111..=400))))
  expect finding.bend is none
  expect finding.forecast is some(forecast) and forecast.per_day.is_near(450.0 / 7.0, 1.0)
}
