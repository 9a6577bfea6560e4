// A floor can miss a leak. These plain rules say when it may have, and change no verdict or figure.
import ./findings { Finding }
import ./troughs { Trough }

// If the readings go on past the last trough for over three times the longest wait between
// troughs, this gives that trough's time.
pub fn troughs_stop_at(finding: Finding) -> Int? {
  claim (result is not none) == has_unmarked_end(finding)
  claim if result is some(at) { finding.troughs.last()?.reading.at == at }

  if finding.floor is none { return none }
  troughs = finding.troughs
  last = (try troughs.last()).reading.at
  waits = List.filled_by(troughs.size - 1, i => troughs[i + 1].reading.at - troughs[i].reading.at)
  if (try finding.last_reading_at) - last > 3 * (try waits.max()) { last } else { none }
}

pub spec fn has_unmarked_end(finding: Finding) -> Bool {
  finding.floor is not none
    and finding.last_reading_at is some(end)
    and stop_long_before(finding.troughs, end)
}

pub spec fn stop_long_before(troughs: [Trough], end: Int) -> Bool {
  troughs.size >= 2 and every i in 1..troughs.size {
    end - troughs[troughs.size - 1].reading.at
      > 3 * (troughs[i].reading.at - troughs[i - 1].reading.at)
  }
}

// Each of the last four days has a low, and each low is over 1% above the one before.
pub spec fn have_rising_lows(troughs: [Trough]) -> Bool {
  last = troughs.last_where(trough => trough.role != :partial) else return false
  end = last.reading.at
  every back in 0..3 {
    any later in troughs {
      is_low_of_day(later, troughs, end, back) and any earlier in troughs {
        is_low_of_day(earlier, troughs, end, back + 1)
          and later.reading.megabytes > 1.010_000_000_001 * earlier.reading.megabytes
      }
    }
  }
}

spec fn is_low_of_day(low: Trough, troughs: [Trough], end: Int, back: Int) -> Bool {
  is_in_day(low, end, back) and every other in troughs {
    if is_in_day(other, end, back) { low.reading.megabytes <= other.reading.megabytes }
  }
}

spec fn is_in_day(trough: Trough, end: Int, back: Int) -> Bool {
  trough.role != :partial and 86_400_000 * back <= end - trough.reading.at < 86_400_000 * (back + 1)
}
