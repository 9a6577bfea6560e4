// Finds the teeth of the sawtooth: each fall from a peak, and the low point that it ends in.
import ./readings { Megabytes, Reading }
import ./statistics { median }

// Both are positions in the run's readings, so a trough can only ever be a reading.
pub data Clearing { peak: Int, low: Int }

// A clearing is a fall of at least `smallest` megabytes. It only counts once memory has climbed
// back by half of that, since until then the low point may still be to come.
pub fn find_clearings(run: [Reading], smallest: F64) -> List<Clearing> {
  claim every clearing in result { is_clearing(run, clearing, smallest) }
  claim every i in 1..result.size { result[i - 1].low < result[i].peak }
  claim every tooth: Tooth {
    if is_tooth(run, tooth, smallest) {
      any clearing in result { clearing.low == tooth.low }
    }
  }

  if run.is_empty() { return [] }
  var clearings = List<Clearing>()
  var peak = 0, low = 0
  for i in 1..run.size {
    invariant 0 <= peak <= low < i
    invariant every j in peak..i { run[low].megabytes <= run[j].megabytes }
    invariant every tooth: Tooth {
      if is_tooth(run, tooth, smallest) {
        (any clearing in clearings { clearing.low == tooth.low })
          or is_on_course(run, tooth, smallest, peak, low, i)
      }
    }

    now = run[i].megabytes
    has_fallen = peak < low and run[peak].megabytes - run[low].megabytes >= smallest
    prove if smallest > 0.0 { smallest / 2.0 <= smallest }
    prove every later in run {
      if now - later.megabytes >= smallest and run[low].megabytes <= later.megabytes {
        now - run[low].megabytes >= smallest
          and (now > run[peak].megabytes or run[peak].megabytes - run[low].megabytes >= smallest)
      }
    } by {
      wider_gap(now, run[low].megabytes, now, later.megabytes)
      wider_gap(run[peak].megabytes, run[low].megabytes, now, later.megabytes)
    }

    if now < run[low].megabytes {
      low = i
    } else if has_fallen and now - run[low].megabytes >= smallest / 2.0 {
      clearings.push(Clearing { peak, low })
      (peak, low) = (i, i)
    } else if now >= run[peak].megabytes {
      (peak, low) = (i, i)
    }
  }

  clearings
}

// The fall is large enough, and nothing is lower from the peak to the reading after the low point.
// Memory later climbs back by half of the smallest fall.
pub spec fn is_clearing(run: [Reading], clearing: Clearing, smallest: F64) -> Bool {
  Clearing { peak, low } = clearing
  0 <= peak < low < run.size - 1
    and run[peak].megabytes - run[low].megabytes >= smallest
    and every i in peak..=low + 1 { run[low].megabytes <= run[i].megabytes }
    and any back in low + 1..run.size { run[back].megabytes - run[low].megabytes >= smallest / 2.0 }
}

// These are positions in a run's readings, where memory falls from `top` to `low` and climbs again.
pub data Tooth { top: Int, low: Int, back: Int }

// The fall is large enough, and memory climbs back by half of that size after it, but not during
// it. Of several equal lows, it's the first.
pub spec fn is_tooth(run: [Reading], tooth: Tooth, smallest: F64) -> Bool {
  Tooth { top, low, back } = tooth
  0 <= top < low < back < run.size
    and 0.0 < smallest
    and run[top].megabytes - run[low].megabytes >= smallest
    and run[back].megabytes - run[low].megabytes >= smallest / 2.0
    and every i in top..low { run[low].megabytes < run[i].megabytes }
    and every i in low..=back { run[low].megabytes <= run[i].megabytes }
    and every later in top..low {
      every i in top..later { run[later].megabytes - run[i].megabytes < smallest / 2.0 }
    }
}

// A slip in `is_tooth` could leave nothing for the search to find. This shows that it hasn't.
pub proof fn a_sharp_dip_is_a_tooth(run: [Reading], low: Int, smallest: F64) {
  require 0 < low < run.size - 1 and smallest > 0.0
  require run[low - 1].megabytes - run[low].megabytes >= smallest
  require run[low + 1].megabytes - run[low].megabytes >= smallest
  claim is_tooth(run, Tooth { top: low - 1, low, back: low + 1 }, smallest)
}

// The search has got as far as `next`, and is bound to find the tooth.
spec fn is_on_course(
  run: [Reading],
  tooth: Tooth,
  smallest: F64,
  peak: Int,
  low: Int,
  next: Int,
) -> Bool {
  if not (0 <= peak <= low < next <= tooth.back
      and 0 <= tooth.top < tooth.low < tooth.back < run.size) {
    return false
  }

  has_fallen = peak < low and run[peak].megabytes - run[low].megabytes >= smallest
  if next <= tooth.top { return true }
  if next > tooth.low { return low == tooth.low and has_fallen }
  (top, bottom) = (run[tooth.top].megabytes, run[tooth.low].megabytes)
  run[peak].megabytes >= top
    and run[low].megabytes > bottom
    and not (low < tooth.top and has_fallen and top - run[low].megabytes >= smallest / 2.0)
}

// Rounding never makes a wider gap come out narrower.
proof fn wider_gap(a: Megabytes, b: Megabytes, c: Megabytes, d: Megabytes) {
  claim if a >= c and b <= d { a - b >= c - d }
}

// A fall of this share of a tooth counts as a clearing. Like the other numbers that guess the
// smallest clearing, it was found by trial.
const share_of_a_tooth = 0.4

// Guesses the size that tells a clearing from noise: a share of the typical fall, and no less than
// half a percent of the memory in use. It's lower if the teeth have shrunk in a heap that's filling
// up.
pub fn guess_smallest_clearing(run: [Reading]) -> F64 {
  in_use = median(run.map(reading => F64(reading.megabytes)))
  falls = find_falls(run)
  tooth = typical_fall(falls.map(fall => fall.size))
  usual = max(share_of_a_tooth * tooth, max(0.005 * in_use, 1e-6))
  min(usual, size_for_shrunken_teeth(falls, usual) else usual)
}

// Both are in megabytes.
type Fall { top: F64, size: F64 }

// Measures each unbroken descent, since one clearing may be spread over several readings.
fn find_falls(run: [Reading]) -> List<Fall> {
  var falls = List<Fall>()
  var fallen = 0.0
  for i in 1..run.size {
    change = run[i].megabytes - run[i - 1].megabytes
    if change <= 0.0 {
      fallen -= change
    } else if fallen > 0.0 {
      falls.push(Fall { top: run[i - 1].megabytes + fallen, size: fallen })
      fallen = 0.0
    }
  }

  falls
}

// A heap's ceiling is the typical top of this many of its latest full teeth.
const teeth_for_a_ceiling = 5

// A tooth of this share of the ceiling is too large to be noise.
const plain_share = 0.05

// This many of the largest wobbles may be glitches, and so say nothing about the noise.
const most_glitches = 2

// In a heap of a fixed size, the teeth shrink as the floor rises. Once one of those is plain, this
// gives a size that takes in as many of them as it can, and stays clear of the wobbles.
fn size_for_shrunken_teeth(falls: [Fall], usual: F64) -> F64? {
  first = try falls.find_where(fall => fall.size >= usual)
  full_teeth = falls.filter(fall => fall.size >= usual)
  ceiling = median(full_teeth.last_items(teeth_for_a_ceiling).map(fall => fall.top))
  SmallFalls { teeth, wobbles } = sort_out_small_falls(falls[first..], usual, ceiling)

  plain = plain_share * ceiling
  least = match wobbles.sorted().reversed().get(most_glitches) {
    some(noise) => max(2.0 * noise, plain)
    none => share_of_a_tooth * plain
  }

  if not teeth.any(size => size >= max(least, plain)) { return none }
  smallest_tooth = try teeth.filter(size => size >= least).min()
  max(least, share_of_a_tooth * smallest_tooth)
}

// These are the sizes of the falls that are too small for the usual guess.
type SmallFalls { teeth: List<F64> = [], wobbles: List<F64> = [] }

// A fall is set against this many that follow it.
const falls_ahead = 3

// A tooth that has shrunk still falls from the ceiling, and the next few don't dwarf it. Any other
// small fall is a wobble.
fn sort_out_small_falls(falls: [Fall], usual: F64, ceiling: F64) -> SmallFalls {
  var small = SmallFalls {}
  for i, Fall { top, size } in falls {
    if size >= usual { continue }
    largest = falls[i..].first_items(1 + falls_ahead).map(fall => fall.size).max() else size
    is_from_ceiling = (ceiling - top).abs() <= size
    is_dwarfed = largest > (1.0 / share_of_a_tooth) * size
    if not is_from_ceiling {
      small.wobbles.push(size)
    } else if is_dwarfed {
      // Where memory is stuck at the ceiling, the larger fall is only a wobble too.
      small.wobbles.push(if largest < plain_share * ceiling { largest } else { size })
    } else {
      small.teeth.push(size)
    }
  }

  small
}

// This is the median when each fall weighs its square, so a crowd of small wobbles can't outvote
// the teeth. The two largest falls are capped, so that a glitch can't outvote them either.
fn typical_fall(sizes: [F64]) -> F64 {
  if sizes.is_empty() { return 0.0 }
  sorted = sizes.sorted()
  cap = 4.0 * sorted[max(0, sorted.size - 3)]
  capped = sorted.map(size => min(size, cap))
  var weight_left = capped.sum(size => size * size) / 2.0
  for size in capped {
    weight_left -= size * size
    if weight_left <= 0.0 { return size }
  }

  cap
}
