// A floor can miss a leak. These plain rules say when it may have, and change no verdict or figure.
import ./findings { Finding }
import ./troughs { Trough }

// If the readings go on past the last trough for over three times the longest wait between
// troughs, this gives that trough's time.
pub fn troughs_stop_at(finding: Finding) -> Int? {
  claim (result is not none) == has_unmarked_end(finding)
  claim if result is some(at) { finding.troughs.last()?.reading.at == at }

  if finding.floor is none { return none }
  troughs = finding.troughs
  last = (try troughs.last()).reading.at
  waits = List.filled_by(troughs.size - 1, i => troughs[i + 1].reading.at - troughs[i].reading.at)
  if (try finding.last_reading_at) - last > 3 * (try waits.max()) { last } else { none }
}

pub spec fn has_unmarked_end(finding: Finding) -> Bool {
  finding.floor is not none
    and finding.last_reading_at is some(end)
    and stop_long_before(finding.troughs, end)
}

pub spec fn stop_long_before(troughs: [Trough], end: Int) -> Bool {
  troughs.size >= 2 and every i in 1..troughs.size {
    end - troughs[troughs.size - 1].reading.at
      > 3 * (troughs[i].reading.at - troughs[i - 1].reading.at)
  }
}
