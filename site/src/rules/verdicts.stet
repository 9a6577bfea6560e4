// Decides whether a floor is really rising.
import ./bends { Bend }
import ./daily_gains { always_gains_in_a_day }
import ./endings { has_leveled_off }
import ./fading { is_fading }
import ./floors { Floor, Trend, least_move, trend_of }
import ./troughs { Trough, since, steady_ones }
import ./warm_up { is_tail_of_warm_up }
import ./young_floors { slows_by_half }

pub table Verdict | label: Str {
  too_few         | "Too few troughs"
  warming_up      | "Warming up"
  level           | "Level"
  falling         | "Falling"
  given_back      | "Given back"
  leveled_off     | "Leveled off"
  rising          | "Rising"
}

// This is README.md's meaning. A slope is level unless it's beyond its margin of error, and also
// moves the floor by more than a thousandth.
pub spec fn is_level(trend: Trend) -> Bool {
  not (trend.per_day.abs() > trend.margin
    and trend.per_day.abs() * trend.days > 0.001 * trend.height)
}

// Whatever the fit says, troughs that end at their lowest are not rising.
pub spec fn clearly_rises(floor: Floor) -> Bool {
  not is_level(trend_of(floor))
    and trend_of(floor).per_day > 0.0
    and floor.by_time.slope > 0.0
    and any trough in floor.troughs {
      trough.reading.megabytes < floor.troughs[floor.troughs.size - 1].reading.megabytes
    }
}

// Every verdict is decided here, by the first line that fits. `troughs` are those of the stretch,
// and `floor` is fitted from the last of their `bends`. `run` has all the troughs of their run,
// since its warm-up may be outside the stretch.
pub fn judge(
  floor: Floor?,
  troughs: [Trough],
  bends: [Bend],
  run: [Trough],
  is_young: Bool = false,
) -> Verdict {
  claim if result == :rising { floor is some(fitted) and clearly_rises(fitted) }
  claim if floor is some(fitted) and is_level(trend_of(fitted)) {
    result == if bends.last()?.is_faster == false { Verdict.leveled_off } else { :level }
  }

  claim if floor is some(fitted) and clearly_rises(fitted) {
    result is not :level | :falling | :too_few
  }

  // With no floor, the troughs may be the run's warm-up, or a later climb that's fading like one.
  fitted = floor else {
    is_in_warm_up = bends.is_empty() and troughs.any(trough => trough.is_in_warm_up)
    return if is_in_warm_up or ends_by_fading(troughs, bends) { :warming_up } else { :too_few }
  }

  // These floors aren't rising. A flat one that began when the pace slowed has leveled off.
  flat: Verdict = if bends.last()?.is_faster == false { :leveled_off } else { :level }
  if not has_clear_slope(fitted) { return flat }
  if fitted.per_day() < 0.0 { return :falling }
  history = since_it_quickened(run, bends)
  if is_given_back(fitted, history) { return :given_back }
  if not has_risen(fitted) { return flat }
  if has_leveled_off(fitted, history) { return :leveled_off }

  // These are rising, but as a warm-up does.
  if is_tail_of_warm_up(fitted, history) { return :warming_up }
  if ends_by_fading(troughs, bends) { return :warming_up }
  if is_young and slows_by_half(fitted) { return :warming_up }
  :rising
}

pub fn has_clear_slope(floor: Floor) -> Bool {
  claim result == not is_level(trend_of(floor))

  rate = floor.per_day().abs()
  rate > floor.margin_per_day() and rate * floor.days() > least_move * floor.final_height()
}

// A climb that began later can't be the tail of the run's warm-up.
fn since_it_quickened(troughs: [Trough], bends: [Bend]) -> List<Trough> {
  since(troughs, bends.last_where(bend => bend.is_faster)?.at)
}

// Memory that a deep clearing later frees was never lost.
fn is_given_back(floor: Floor, run: [Trough]) -> Bool {
  floor.jumps().sum(jump => jump.megabytes) <= -0.5 * floor.per_day() * floor.days()
    and not always_gains_in_a_day(floor, run)
}

fn has_risen(floor: Floor) -> Bool {
  floor.troughs.any(trough => trough.megabytes() < floor.last().megabytes())
    and floor.per_day() > 0.0
    and floor.by_time.slope > 0.0
}

// The climb that's judged takes in the warm-up, and goes back no further than the last jump.
fn ends_by_fading(troughs: [Trough], bends: [Bend]) -> Bool {
  recent = since_it_quickened(troughs, bends)
  latest = since(steady_ones(recent), bends.last()?.at)
  level = latest.last()?.level else return false
  climb = recent.filter(trough => trough.role() is :warm_up | :steady and trough.level == level)
  is_fading(climb, latest.size)
}
