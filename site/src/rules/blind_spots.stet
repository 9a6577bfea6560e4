// A floor can miss a leak. These plain rules say when it may have, and change no verdict or figure.
import ./findings { Finding }
import ./readings { Instant, Megabytes, day }
import ./troughs { Trough }

// If the readings go on past the last trough for over three times the longest wait between
// troughs, this gives that trough's time.
pub fn troughs_stop_at(finding: Finding) -> Int? {
  claim (result is not none) == has_unmarked_end(finding)
  claim if result is some(at) { finding.troughs.last()?.reading.at == at }

  if finding.floor is none { return none }
  troughs = finding.troughs
  last = (try troughs.last()).reading.at
  waits = List.filled_by(troughs.size - 1, i => troughs[i + 1].reading.at - troughs[i].reading.at)
  if (try finding.last_reading_at) - last > 3 * (try waits.max()) { last } else { none }
}

pub spec fn has_unmarked_end(finding: Finding) -> Bool {
  finding.floor is not none
    and finding.last_reading_at is some(end)
    and stop_long_before(finding.troughs, end)
}

pub spec fn stop_long_before(troughs: [Trough], end: Int) -> Bool {
  troughs.size >= 2 and every i in 1..troughs.size {
    end - troughs[troughs.size - 1].reading.at
      > 3 * (troughs[i].reading.at - troughs[i - 1].reading.at)
  }
}

// A floor that's already called a leak needs no warning of its daily lows.
pub fn rise_that_may_be_a_leak(finding: Finding) -> F64? {
  if finding.verdict == :rising { none } else { rise_of_daily_lows(finding.troughs) }
}

// The last digit keeps a rounding error from making exactly 1% into more.
const least_rise = 1.010_000_000_001

// If the daily low has risen by over 1% for three days running, this gives its megabytes a day.
fn rise_of_daily_lows(troughs: [Trough]) -> F64? {
  claim (result is not none) == have_rising_lows(troughs)

  end = (try troughs.last_where(trough => trough.role() != :partial)).reading.at
  first = try low_of_day(troughs, end, 3)
  second = try low_of_day(troughs, end, 2)
  third = try low_of_day(troughs, end, 1)
  last = try low_of_day(troughs, end, 0)
  if second > least_rise * first and third > least_rise * second and last > least_rise * third {
    (last - first) / 3.0
  } else {
    none
  }
}

// The days are counted back from `end`, and a trough exactly a day before it is in the day before.
fn low_of_day(troughs: [Trough], end: Instant, back: Int) -> Megabytes? {
  require 0 <= back <= 3
  claim (result is none) == every trough in troughs { not is_in_day(trough, end, back) }
  claim if result is some(low) {
    any trough in troughs {
      is_low_of_day(trough, troughs, end, back) and identical(trough.reading.megabytes, low)
    }
  }

  in_day =
    troughs.filter(it => it.role() != :partial and (end - it.reading.at).floor_div(day) == back)
  in_day.min_by(trough => trough.reading.megabytes)?.reading.megabytes
}

// Each of the last four days has a low, and each low is over 1% above the one before.
pub spec fn have_rising_lows(troughs: [Trough]) -> Bool {
  last = troughs.last_where(trough => trough.role() != :partial) else return false
  end = last.reading.at
  every back in 0..3 {
    any later in troughs {
      is_low_of_day(later, troughs, end, back) and any earlier in troughs {
        is_low_of_day(earlier, troughs, end, back + 1)
          and later.reading.megabytes > 1.010_000_000_001 * earlier.reading.megabytes
      }
    }
  }
}

spec fn is_low_of_day(low: Trough, troughs: [Trough], end: Int, back: Int) -> Bool {
  is_in_day(low, end, back) and every other in troughs {
    if is_in_day(other, end, back) { low.reading.megabytes <= other.reading.megabytes }
  }
}

spec fn is_in_day(trough: Trough, end: Int, back: Int) -> Bool {
  trough.role() != :partial
    and 86_400_000 * back <= end - trough.reading.at < 86_400_000 * (back + 1)
}
