// Floors of known shapes, and what the rules find in them. ../helpers.tests writes them as text.
import random
import ./findings { Finding, Stretch, examine }
import ./floors { Floor, fit_floor }
import ./forecasts { Outlook }
import ./readings { Instant, Reading, hour }
import ./runs { Recording, find_runs }
import ./troughs { Trough }

// The troughs are six hours apart, and each is 100 MB under its peak.
pub fn troughs_of(heights: [F64]) -> List<Trough> {
  List.filled_by(heights.size, i => {
    Trough {
      reading: Reading { at: i * 6 * hour, megabytes: heights[i] },
      peak: heights[i] + 100.0,
    }
  })
}

pub fn with_requests(troughs: [Trough], totals: [F64]) -> List<Trough> {
  List.filled_by(troughs.size, i => Trough { ..troughs[i], requests: totals.get(i) })
}

pub fn ramp(count: Int, from: F64, step: F64) -> List<F64> {
  List.filled_by(count, i => from + step * F64(i))
}

// Starts at 500 MB, and for each leg adds that many troughs, which each gain that many megabytes.
pub fn bent(legs: [(Int, F64)]) -> List<F64> {
  var heights: List<F64> = [500.0]
  for (count, gain) in legs {
    heights.extend(ramp(count, heights[heights.size - 1] + gain, gain))
  }

  heights
}

// Moves each height by up to `size` megabytes either way.
pub fn with_noise(heights: [F64], size: F64, seed: Int) -> List<F64> {
  var dice = random.new(seed)
  heights.map(height => height + size * (2.0 * dice.float() - 1.0))
}

// Spells each trough as its level, or as w, s or p if it's warm-up, stray or partial.
pub fn spelled(troughs: [Trough]) -> Text {
  letters = troughs.map(trough => {
    if trough.role() == :steady { "{trough.level}" } else { "{trough.role().name.first_bytes(1)}" }
  })

  letters.join("")
}

// Climbs 400 MB toward 900 MB, halving the gap every `half_life` troughs, and leaks as well.
pub fn warming(count: Int, half_life: F64, leak: F64 = 0.0) -> List<F64> {
  List.filled_by(count, i => 900.0 - 400.0 * (-F64(i) / half_life).exp2() + leak * F64(i))
}

// Makes the readings that have these troughs, at 6, 12, 18… hours, with a peak between each two.
pub fn sawtooth(heights: [F64]) -> List<Reading> {
  var readings = List<Reading>()
  for i, height in heights {
    readings.push(Reading { at: (6 * i + 3) * hour, megabytes: height + 1000.0, line: 2 * i + 1 })
    readings.push(Reading { at: (6 * i + 6) * hour, megabytes: height, line: 2 * i + 2 })
  }

  last_peak = (heights.last() else 0.0) + 1000.0
  readings + [Reading { at: (6 * heights.size + 3) * hour, megabytes: last_peak }]
}

// These troughs are four hours apart, and the 78th ends the second Sunday. Each on a weekday gains
// 15 MB.
pub fn two_weeks(weekend_gain: F64) -> List<F64> {
  bent([(24, 15.0), (12, weekend_gain), (30, 15.0), (12, weekend_gain)])[1..].list()
}

// The troughs are taken to be four hours apart.
pub fn with_daily_swing(heights: [F64]) -> List<F64> {
  swing = [0.0, 100.0, 200.0, 200.0, 100.0, 0.0]
  List.filled_by(heights.size, i => heights[i] + swing[i % 6])
}

pub fn floor_of(troughs: [Trough]) -> Floor { fit_floor(troughs) else panic("there is no floor") }

pub const always = Stretch { from: 0, to: Int.max_value() }

// In a `sawtooth`, this floor ends at 600 MB at 18:00 on January 3, 1970, and climbs 40 MB a day.
pub fn even_leak() -> List<F64> { ramp(11, 500.0, 10.0) }

// Gives the finding for the recording's first run.
pub fn first_finding(
  recording: Recording,
  stretch: Stretch = always,
  limit: F64? = none,
) -> Finding {
  examine(find_runs(recording), stretch, Outlook { limit })[0]
}

// Gives the finding for a sawtooth with these troughs.
pub fn finding_for(
  heights: [F64],
  limit: F64? = 2000.0,
  stretch: Stretch = always,
  restarts: List<Instant> = [],
) -> Finding {
  first_finding(Recording { readings: sawtooth(heights), restarts }, stretch: stretch, limit: limit)
}
