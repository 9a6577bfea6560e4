// Sets the end of a rising floor against the whole, for a change that's too faint to be a bend.
import ./bends { find_bends }
import ./daily_gains { keeps_its_daily_gain }
import ./floors { Floor, fit_floor }
import ./jumps { is_still_stepping_up }
import ./troughs { Trough }

// A floor has leveled off if either part of its end shows a stop, and that's more than a rest.
pub fn has_leveled_off(floor: Floor, run: [Trough]) -> Bool {
  last_third = last_thirds(floor, 1) else return false
  last_two = last_thirds(floor, 2) else return false
  (is_close_to_level(last_third, floor) or has_lost_its_rise(last_two, floor))
    and not is_only_resting(last_two, floor, run)
}

fn is_close_to_level(part: Floor, whole: Floor) -> Bool { slope_ratio(part, whole).most < 0.25 }

// Steps widen the margin, so a staircase's rise may be within it and still go on.
fn has_lost_its_rise(part: Floor, whole: Floor) -> Bool {
  part.per_day() <= part.margin_per_day() and not is_still_stepping_up(whole.troughs)
}

// A daily swing can flatten the end of a floor that gains as much as ever. And a floor that climbs
// in spells has no bends as a whole, so only its end shows that the next spell has begun.
fn is_only_resting(part: Floor, whole: Floor, run: [Trough]) -> Bool {
  keeps_its_daily_gain(whole, run) or find_bends(part.troughs).last()?.is_faster == true
}

pub fn is_speeding_up(floor: Floor) -> Bool {
  last_third = last_thirds(floor, 1) else return false
  slope_ratio(last_third, floor).least > 1.5
}

fn last_thirds(floor: Floor, thirds: Int) -> Floor? {
  fit_floor(floor.troughs.last_items(floor.troughs.size * thirds / 3))
}

// These bound a part's slope, as a multiple of the whole floor's.
data SlopeRatio { least: F64, most: F64 }

// A floor that follows traffic is compared per request, so a quiet weekend doesn't look like a
// cure.
fn slope_ratio(part: Floor, whole: Floor) -> SlopeRatio {
  line = if whole.driver == :traffic { part.by_traffic else whole.line() } else { part.by_time }
  slope = whole.line().slope
  SlopeRatio { least: (line.slope - line.margin) / slope, most: (line.slope + line.margin) / slope }
}
