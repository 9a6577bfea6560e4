// Measures how far a run's troughs are from the baseline's, at the ages that both reached.
import ./ages { Counted }
import ./readings { day }
import ./statistics { median }

pub const fewest_gaps = 6

// `height` is the baseline's at that age, and `megabytes` is how far the trough is above it.
pub data Gap { age: Int, height: F64, megabytes: F64 }

pub spec fn shared_ages(run: [Counted], baseline: [Counted]) -> [Int] {
  if baseline.is_empty() { return [] }
  run.filter(it => baseline[0].age <= it.age <= baseline[baseline.size - 1].age).map(it => it.age)
}

spec fn is_in_order(troughs: [Counted]) -> Bool {
  every j in 0..troughs.size {
    every i in 0..j { troughs[i].age < troughs[j].age }
  }
}

// The run may stop sooner than the baseline, or go on after it in any way.
pub spec fn repeats(run: [Counted], baseline: [Counted]) -> Bool {
  is_in_order(baseline) and every trough in run {
    (every other in baseline { other.age < trough.age }) or any other in baseline {
      other.age == trough.age and other.reading.megabytes == trough.reading.megabytes
    }
  }
}

spec fn are_all_zero(gaps: [Gap]) -> Bool {
  every gap in gaps { gap.megabytes == 0.0 and gap.height >= 0.0 }
}

pub fn find_gaps(run: [Counted], baseline: [Counted]) -> List<Gap> {
  claim result.map(gap => gap.age) == shared_ages(run, baseline)
  claim if repeats(run, baseline) { are_all_zero(result) }

  if baseline.is_empty() { return [] }
  (first, last) = (baseline[0].age, baseline[baseline.size - 1].age)
  run.filter(trough => first <= trough.age <= last).map(trough => {
    height = height_at(baseline, trough.age)
    Gap { age: trough.age, height, megabytes: trough.reading.megabytes - height }
  })
}

fn height_at(baseline: [Counted], age: Int) -> F64 {
  claim every trough in baseline {
    if is_in_order(baseline) and trough.age == age { result == trough.reading.megabytes }
  }

  next = baseline.partition_point(trough => trough.age < age)
  after = baseline[next]
  if after.age == age { return after.reading.megabytes }
  before = baseline[next - 1]
  share = F64(age - before.age) / F64(after.age - before.age)
  before.reading.megabytes + share * (after.reading.megabytes - before.reading.megabytes)
}

// `from` and `to` are the ages of the first and last gaps.
pub data Overlap { from: Int, to: Int, early: F64, late: F64, tolerance: F64, per_day: F64 }

pub fn measure(gaps: [Gap]) -> Overlap? {
  claim if are_all_zero(gaps) and result is some(overlap) {
    overlap.early == 0.0 and overlap.late == 0.0 and overlap.tolerance >= 0.0
  }

  if gaps.size < fewest_gaps { return none }
  (opening, closing) = (gaps[..gaps.size / 3], gaps[gaps.size - gaps.size / 3..])
  (early, late) = (median_size(opening), median_size(closing))
  last = gaps[gaps.size - 1]
  Overlap {
    from: gaps[0].age,
    to: last.age,
    early,
    late,
    tolerance: 0.03 * last.height,
    per_day: (late - early) * F64(day) / (median_age(closing) - median_age(opening)),
  }
}

fn median_size(gaps: [Gap]) -> F64 { median(gaps.map(gap => gap.megabytes)) }
fn median_age(gaps: [Gap]) -> F64 { median(gaps.map(gap => F64(gap.age))) }
