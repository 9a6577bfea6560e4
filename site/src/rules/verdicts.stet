// Decides whether a floor is really rising.
import ./bends { Bend, find_bends }
import ./daily_gains { always_gains_in_a_day, keeps_its_daily_gain }
import ./fading { is_fading }
import ./floors { Floor, Trend, fit_floor, least_move, trend_of }
import ./jumps { is_still_stepping_up }
import ./troughs { Trough, since, steady_ones }
import ./warm_up { is_tail_of_warm_up }

pub table Verdict | label: Str {
  too_few         | "Too few troughs"
  warming_up      | "Warming up"
  level           | "Level"
  falling         | "Falling"
  given_back      | "Given back"
  leveled_off     | "Leveled off"
  rising          | "Rising"
}

// This is README.md's meaning. A slope is level unless it's beyond its margin of error, and also
// moves the floor by more than a thousandth.
pub spec fn is_level(trend: Trend) -> Bool {
  not (trend.per_day.abs() > trend.margin
    and trend.per_day.abs() * trend.days > 0.001 * trend.height)
}

// Whatever the fit says, troughs that end at their lowest are not rising.
pub spec fn clearly_rises(floor: Floor) -> Bool {
  not is_level(trend_of(floor))
    and trend_of(floor).per_day > 0.0
    and floor.by_time.slope > 0.0
    and any trough in floor.troughs {
      trough.reading.megabytes < floor.troughs[floor.troughs.size - 1].reading.megabytes
    }
}

// `troughs` are those of the stretch, and `floor` is fitted from the last of their `bends`.
pub fn judge_stretch(troughs: [Trough], bends: [Bend], floor: Floor?, run: [Trough]) -> Verdict {
  claim if result == :rising { floor is some(fitted) and clearly_rises(fitted) }
  claim if floor is some(fitted) and clearly_rises(fitted) {
    result is not :level | :falling | :too_few
  }

  // A climb that began later can't be the tail of the run's warm-up.
  quickened_at = bends.last_where(bend => bend.is_faster)?.at
  verdict: Verdict = if floor is some(fitted) {
    judge(fitted, since(run, quickened_at))
  } else if bends.is_empty() and troughs.any(trough => trough.is_in_warm_up) {
    :warming_up
  } else {
    :too_few
  }

  if verdict is :rising | :too_few and ends_by_fading(since(troughs, quickened_at), bends.last()) {
    return :warming_up
  }

  has_slowed = bends.last()?.is_faster == false
  if verdict == :level and has_slowed { :leveled_off } else { verdict }
}

// The climb that's judged takes in the warm-up, and goes back no further than the last jump.
fn ends_by_fading(troughs: [Trough], bend: Bend?) -> Bool {
  latest = since(steady_ones(troughs), bend?.at)
  level = latest.last()?.level else return false
  climb = troughs.filter(trough => trough.role() is :warm_up | :steady and trough.level == level)
  is_fading(climb, latest.size)
}

// `run` has all the troughs of the floor's run, since its warm-up may be outside the stretch.
pub fn judge(floor: Floor, run: [Trough]) -> Verdict {
  claim if result == :rising { clearly_rises(floor) }
  claim if is_level(trend_of(floor)) { result == :level }
  claim if clearly_rises(floor) { result is not :level | :falling | :too_few }

  if not has_clear_slope(floor) { return :level }
  if floor.per_day() < 0.0 { return :falling }
  if is_given_back(floor, run) { return :given_back }
  has_risen = floor.troughs.any(trough => trough.megabytes() < floor.last().megabytes())
  if not (has_risen and floor.per_day() > 0.0 and floor.by_time.slope > 0.0) { return :level }
  if has_leveled_off(floor, run) { return :leveled_off }
  if is_tail_of_warm_up(floor, run) { :warming_up } else { :rising }
}

pub fn has_clear_slope(floor: Floor) -> Bool {
  claim result == not is_level(trend_of(floor))

  rate = floor.per_day().abs()
  rate > floor.margin_per_day() and rate * floor.days() > least_move * floor.final_height()
}

// Memory that a deep clearing later frees was never lost.
fn is_given_back(floor: Floor, run: [Trough]) -> Bool {
  floor.jumps().sum(jump => jump.megabytes) <= -0.5 * floor.per_day() * floor.days()
    and not always_gains_in_a_day(floor, run)
}

// Either the last two thirds show no clear rise, or the last third is clearly close to level.
fn has_leveled_off(floor: Floor, run: [Trough]) -> Bool {
  late = last_thirds(floor, 1) else return false
  later = last_thirds(floor, 2) else return false

  // Steps and swings widen the margin, so under those an unclear rise is no sign of a stop.
  is_unclear = later.per_day() <= later.margin_per_day() and not is_still_stepping_up(floor.troughs)
  has_slowed =
    (is_unclear or slope_ratio(late, floor).most < 0.25) and not keeps_its_daily_gain(floor, run)

  // A floor that climbs in spells has no bends as a whole, and its next spell may have begun.
  has_slowed and find_bends(later.troughs).last()?.is_faster != true
}

pub fn is_speeding_up(floor: Floor) -> Bool {
  late = last_thirds(floor, 1) else return false
  slope_ratio(late, floor).least > 1.5
}

fn last_thirds(floor: Floor, thirds: Int) -> Floor? {
  fit_floor(floor.troughs.last_items(floor.troughs.size * thirds / 3))
}

// These bound a part's slope, as a multiple of the whole floor's.
data SlopeRatio { least: F64, most: F64 }

// A floor that follows traffic is compared per request, so a quiet weekend doesn't look like a
// cure.
fn slope_ratio(part: Floor, whole: Floor) -> SlopeRatio {
  line = if whole.driver == :traffic { part.by_traffic else whole.line() } else { part.by_time }
  slope = whole.line().slope
  SlopeRatio { least: (line.slope - line.margin) / slope, most: (line.slope + line.margin) / slope }
}
