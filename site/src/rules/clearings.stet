// Finds the teeth of the sawtooth: each fall from a peak, and the low point that it ends in.
import ./readings { Megabytes, Reading }
import ./statistics { median }

// Both are positions in the run's readings, so a trough can only ever be a reading.
pub data Clearing { peak: Int, low: Int }

// A clearing is a fall of at least `smallest` megabytes. It only counts once memory has climbed
// back by half of that, since until then the low point may still be to come.
pub fn find_clearings(run: [Reading], smallest: F64) -> List<Clearing> {
  claim every clearing in result { is_clearing(run, clearing, smallest) }
  claim every i in 1..result.size { result[i - 1].low < result[i].peak }
  claim every tooth: Tooth {
    if is_tooth(run, tooth, smallest) {
      any clearing in result { clearing.low == tooth.low }
    }
  }

  if run.is_empty() { return [] }
  var clearings = List<Clearing>()
  var peak = 0, low = 0
  for i in 1..run.size {
    invariant 0 <= peak <= low < i
    invariant every j in peak..i { run[low].megabytes <= run[j].megabytes }
    invariant every tooth: Tooth {
      if is_tooth(run, tooth, smallest) {
        (any clearing in clearings { clearing.low == tooth.low })
          or is_on_course(run, tooth, smallest, peak, low, i)
      }
    }

    now = run[i].megabytes
    has_fallen = peak < low and run[peak].megabytes - run[low].megabytes >= smallest
    prove if smallest > 0.0 { smallest / 2.0 <= smallest }
    prove every later in run {
      if now - later.megabytes >= smallest and run[low].megabytes <= later.megabytes {
        now - run[low].megabytes >= smallest
          and (now > run[peak].megabytes or run[peak].megabytes - run[low].megabytes >= smallest)
      }
    } by {
      wider_gap(now, run[low].megabytes, now, later.megabytes)
      wider_gap(run[peak].megabytes, run[low].megabytes, now, later.megabytes)
    }

    if now < run[low].megabytes {
      low = i
    } else if has_fallen and now - run[low].megabytes >= smallest / 2.0 {
      clearings.push(Clearing { peak, low })
      (peak, low) = (i, i)
    } else if now >= run[peak].megabytes {
      (peak, low) = (i, i)
    }
  }

  clearings
}

// The fall is large enough, and nothing is lower from the peak to the reading after the low point.
// Memory later climbs back by half of the smallest fall.
pub spec fn is_clearing(run: [Reading], clearing: Clearing, smallest: F64) -> Bool {
  Clearing { peak, low } = clearing
  0 <= peak < low < run.size - 1
    and run[peak].megabytes - run[low].megabytes >= smallest
    and every i in peak..=low + 1 { run[low].megabytes <= run[i].megabytes }
    and any back in low + 1..run.size { run[back].megabytes - run[low].megabytes >= smallest / 2.0 }
}

// These are positions in a run's readings, where memory falls from `top` to `low` and climbs again.
pub data Tooth { top: Int, low: Int, back: Int }

// The fall is large enough, and memory climbs back by half of that size after it, but not during
// it. Of several equal lows, it's the first.
pub spec fn is_tooth(run: [Reading], tooth: Tooth, smallest: F64) -> Bool {
  Tooth { top, low, back } = tooth
  0 <= top < low < back < run.size
    and 0.0 < smallest
    and run[top].megabytes - run[low].megabytes >= smallest
    and run[back].megabytes - run[low].megabytes >= smallest / 2.0
    and every i in top..low { run[low].megabytes < run[i].megabytes }
    and every i in low..=back { run[low].megabytes <= run[i].megabytes }
    and every later in top..low {
      every i in top..later { run[later].megabytes - run[i].megabytes < smallest / 2.0 }
    }
}

// A slip in `is_tooth` could leave nothing for the search to find. This shows that it hasn't.
pub proof fn a_sharp_dip_is_a_tooth(run: [Reading], low: Int, smallest: F64) {
  require 0 < low < run.size - 1 and smallest > 0.0
  require run[low - 1].megabytes - run[low].megabytes >= smallest
  require run[low + 1].megabytes - run[low].megabytes >= smallest
  claim is_tooth(run, Tooth { top: low - 1, low, back: low + 1 }, smallest)
}

// The search has got as far as `next`, and is bound to find the tooth.
spec fn is_on_course(
  run: [Reading],
  tooth: Tooth,
  smallest: F64,
  peak: Int,
  low: Int,
  next: Int,
) -> Bool {
  if not (0 <= peak <= low < next <= tooth.back
      and 0 <= tooth.top < tooth.low < tooth.back < run.size) {
    return false
  }

  has_fallen = peak < low and run[peak].megabytes - run[low].megabytes >= smallest
  if next <= tooth.top { return true }
  if next > tooth.low { return low == tooth.low and has_fallen }
  (top, bottom) = (run[tooth.top].megabytes, run[tooth.low].megabytes)
  run[peak].megabytes >= top
    and run[low].megabytes > bottom
    and not (low < tooth.top and has_fallen and top - run[low].megabytes >= smallest / 2.0)
}

// Rounding never makes a wider gap come out narrower.
proof fn wider_gap(a: Megabytes, b: Megabytes, c: Megabytes, d: Megabytes) {
  claim if a >= c and b <= d { a - b >= c - d }
}

// Guesses the size that tells a clearing from noise: 40% of a typical fall, and no less than half
// a percent of the memory in use.
pub fn guess_smallest_clearing(run: [Reading]) -> F64 {
  in_use = median(run.map(reading => F64(reading.megabytes)))
  max(0.4 * typical_fall(falls(run)), max(0.005 * in_use, 1e-6))
}

// Measures each unbroken descent, since one clearing may be spread over several readings.
fn falls(run: [Reading]) -> List<F64> {
  var sizes = List<F64>()
  var fallen = 0.0
  for i in 1..run.size {
    change = run[i].megabytes - run[i - 1].megabytes
    if change <= 0.0 {
      fallen -= change
    } else if fallen > 0.0 {
      sizes.push(fallen)
      fallen = 0.0
    }
  }

  sizes
}

// This is the median when each fall weighs its square, so a crowd of small wobbles can't outvote
// the teeth. The two largest falls are capped, so that a glitch can't outvote them either.
fn typical_fall(sizes: [F64]) -> F64 {
  if sizes.is_empty() { return 0.0 }
  sorted = sizes.sorted()
  cap = 4.0 * sorted[max(0, sorted.size - 3)]
  capped = sorted.map(size => min(size, cap))
  var weight_left = capped.sum(size => size * size) / 2.0
  for size in capped {
    weight_left -= size * size
    if weight_left <= 0.0 { return size }
  }

  cap
}
