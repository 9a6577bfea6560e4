// The short rules behind a finding's cautions. The longer ones are in blind_spots.stet and
// short_spells.stet, and words/cautions.stet lists them all. None changes a verdict or a figure.
import ./endings { is_speeding_up }
import ./findings { Finding }
import ./floors { fewest_troughs }
import ./readings { Instant }

// In a run's first day, a leak may yet turn out to be a warm-up. The age is in milliseconds.
pub fn age_of_young_leak(finding: Finding) -> Int? {
  if finding.verdict == :rising { finding.young_age } else { none }
}

// If the floor has turned upward too lately to be fitted, this gives the megabytes gained since.
pub fn climb_with_no_floor_yet(finding: Finding) -> F64? {
  if finding.verdict != :too_few or finding.bend?.is_faster != true { return none }
  climb = finding.growth().steady
  if climb > 0.0 { climb } else { none }
}

pub fn ends_on_a_stray(finding: Finding) -> Bool {
  finding.floor is not none and finding.troughs.last()?.role() == :stray
}

// Growth was given back, and there are enough troughs for a floor since the last jump.
pub fn is_climbing_again(finding: Finding) -> Bool {
  finding.verdict == :given_back
    and finding.floor is some(floor)
    and floor.troughs.count(trough => trough.level == floor.last().level) >= fewest_troughs
}

pub fn is_a_quickening_leak(finding: Finding) -> Bool {
  finding.verdict == :rising and finding.floor is some(floor) and is_speeding_up(floor)
}

// The forecast is then only what would have happened.
pub fn restart_that_ended_a_leak(finding: Finding) -> Instant? {
  if finding.forecast is not none { finding.ended_at } else { none }
}

// If a run that's still going is forecast over five times as far ahead as its floor is long, this
// gives the floor's days.
pub fn days_behind_a_far_forecast(finding: Finding) -> F64? {
  (floor, forecast) = (try finding.floor, try finding.forecast)
  if finding.ended_at is none and forecast.days() > 5.0 * floor.days() {
    floor.days()
  } else {
    none
  }
}
