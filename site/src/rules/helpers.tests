import random
import ./readings { Reading, hour }
import ./troughs { Trough }

// The troughs are six hours apart, and each is 100 MB under its peak.
pub fn troughs_of(heights: [F64]) -> List<Trough> {
  List.filled_by(heights.size, i => {
    Trough {
      reading: Reading { at: i * 6 * hour, megabytes: heights[i] },
      peak: heights[i] + 100.0,
    }
  })
}

pub fn with_requests(troughs: [Trough], totals: [F64]) -> List<Trough> {
  List.filled_by(troughs.size, i => Trough { ..troughs[i], requests: totals.get(i) })
}

pub fn ramp(count: Int, from: F64, step: F64) -> List<F64> {
  List.filled_by(count, i => from + step * F64(i))
}

// Moves each height by up to `size` megabytes either way.
pub fn with_noise(heights: [F64], size: F64, seed: Int) -> List<F64> {
  var dice = random.new(seed)
  heights.map(height => height + size * (2.0 * dice.float() - 1.0))
}

// Spells each trough as its level, or as w, s or p if it's warm-up, stray or partial.
pub fn spelled(troughs: [Trough]) -> Text {
  letters = troughs.map(trough => {
    if trough.role == :steady { "{trough.level}" } else { "{trough.role.name.first_bytes(1)}" }
  })

  letters.join("")
}

// Climbs 400 MB toward 900 MB, halving the gap every `half_life` troughs, and leaks as well.
pub fn warming(count: Int, half_life: F64, leak: F64 = 0.0) -> List<F64> {
  List.filled_by(count, i => 900.0 - 400.0 * (-F64(i) / half_life).exp2() + leak * F64(i))
}
