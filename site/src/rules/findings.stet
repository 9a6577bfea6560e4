// What the page says about the stretch between the cursors.
import ./bends { Bend, find_bends }
import ./floors { Floor, Jump, fewest_troughs, fit_floor }
import ./forecasts { Forecast, Outlook, carries_on, project }
import ./readings { Instant }
import ./runs { Run }
import ./troughs { Trough, since, steady_ones }
import ./verdicts { Verdict, clearly_rises, has_clear_slope, judge }
import ./young_floors { age_if_young, slows_by_half }

// Both ends are included.
pub data Stretch { from: Int, to: Int }

pub fn Stretch.has(self, at: Int) -> Bool { @from <= at <= @to }
pub fn Stretch.length(self) -> Int { @to - @from }

// This is about the part of one run that lies in a stretch.
pub type Finding {
  pub readonly run_number: Int,
  pub readonly stretch: Stretch,
  pub readonly ended_at: Instant?,
  // This is the time of the run's last reading in the stretch.
  pub readonly last_reading_at: Instant?,
  // These include the troughs that the floor leaves out.
  pub readonly troughs: List<Trough>,
  // This is the last change of pace in the stretch. The floor is fitted from there on.
  pub readonly bend: Bend?,
  pub readonly floor: Floor?,
  // This is the age of the floor's last trough in milliseconds, if that's under a day.
  pub readonly young_age: Int?,
  pub readonly verdict: Verdict,
  pub readonly forecast: Forecast?,
}
  claim if @forecast is not none { @verdict == :rising }
  claim if @verdict == :rising { @floor is some(floor) and clearly_rises(floor) }
  // In a run's first day, a floor whose pace has fallen below half is never a leak.
  claim if @verdict == :rising and @young_age is not none {
    @floor is some(floor) and not slows_by_half(floor)
  }

// A stretch that spans restarts gets a finding for each run, and never one for them together.
pub fn examine(runs: [Run], stretch: Stretch, outlook: Outlook) -> List<Finding> {
  claim every finding in result {
    any run in runs { is_fitted_within(finding, run) }
  }

  claim every run in runs {
    if run.readings[0].at <= stretch.to and stretch.from <= run.readings[run.readings.size - 1].at {
      any finding in result {
        finding.run_number == run.number and has_all_within(finding, run, stretch)
      }
    }
  }

  touched = runs.filter(run => run.start() <= stretch.to and stretch.from <= run.end())
  touched.map(run => examine_run(run, stretch, outlook))
}

pub spec fn is_fitted_within(finding: Finding, run: Run) -> Bool {
  floor = finding.floor else return true
  every fitted in floor.troughs {
    any trough in run.troughs { identical(trough, fitted) }
  }
}

pub spec fn has_all_within(finding: Finding, run: Run, stretch: Stretch) -> Bool {
  identical(
    finding.troughs,
    run.troughs.filter(trough => stretch.from <= trough.reading.at <= stretch.to),
  )
}

pub fn examine_run(run: Run, stretch: Stretch, outlook: Outlook) -> Finding {
  claim is_fitted_within(result, run)
  claim result.run_number == run.number and has_all_within(result, run, stretch)
  claim result.last_reading_at
    == run.readings.last_where(reading => stretch.from <= reading.at <= stretch.to)?.at
  claim if find_bends(steady_ones(result.troughs)) returns found { result.bend == found.last() }
  claim if result.floor is some(floor) { identical(floor.troughs, result.troughs_to_fit()) }
  claim if result.floor is some(floor) {
    every fitted in floor.troughs { fitted.role() == :steady and stretch.has(fitted.reading.at) }
  }

  claim (result.forecast is not none) == (result.verdict == :rising and outlook.limit is not none)
  claim if result.forecast is some(forecast) {
    result.floor is some(floor)
      and carries_on(forecast, floor, outlook.traffic)
      and identical(outlook.limit, some(forecast.limit))
  }

  // A clear rise is never passed off as level, as falling or as too short to tell.
  claim if result.floor is some(floor) and clearly_rises(floor) {
    result.verdict is not :level | :falling | :too_few
  }

  claim if result.floor is some(floor) { result.young_age == age_if_young(floor, run) }

  // Youth changes no other verdict.
  claim if find_bends(steady_ones(result.troughs)) returns found
      and judge(result.floor, result.troughs, found, run.troughs, is_young: false) returns usual
      and result.verdict != usual {
    usual == :rising
      and result.verdict == :warming_up
      and result.young_age is not none
      and result.floor is some(floor)
      and slows_by_half(floor)
  }

  troughs = run.troughs.filter(trough => stretch.has(trough.reading.at))
  steady = steady_ones(troughs)
  bends = find_bends(steady)
  bend = bends.last()
  floor = fit_floor(since(steady, bend?.at))
  young_age = if floor is some(fitted) { age_if_young(fitted, run) } else { none }
  verdict = judge(floor, troughs, bends, run.troughs, is_young: young_age is not none)

  var forecast: Forecast? = none
  if verdict == :rising and floor is some(fitted) and outlook.limit is some(limit) {
    forecast = project(fitted, limit, outlook.traffic)
  }

  Finding {
    run_number: run.number,
    stretch: Stretch { from: max(stretch.from, run.start()), to: min(stretch.to, run.end()) },
    ended_at: run.ended_at,
    last_reading_at: run.readings.last_where(reading => stretch.has(reading.at))?.at,
    troughs,
    bend,
    floor,
    young_age,
    verdict,
    forecast,
  }
}

pub fn Finding.troughs_to_fit(self) -> List<Trough> { since(steady_ones(@troughs), @bend?.at) }

fn is_warm_up(trough: Trough) -> Bool { trough.is_in_warm_up }

pub fn Finding.has_warm_up(self) -> Bool { @troughs.any(is_warm_up) }

// These are all the jumps in the stretch. One that the floor doesn't cover is sized from nearby.
pub fn Finding.jumps(self) -> List<Jump> {
  on_floor = @floor?.jumps() else []
  if @bend is none { return on_floor }

  steady = steady_ones(@troughs)
  var jumps = List<Jump>()
  for i in 1..=steady.size - (@floor?.troughs.size else 1) {
    if steady[i].level == steady[i - 1].level { continue }
    near = fit_floor(steady[max(0, i - fewest_troughs)..min(steady.size, i + fewest_troughs)])
      else continue
    jumps.extend(near.jumps().filter(jump => jump.after == steady[i].reading))
  }

  jumps + on_floor
}

// This divides the floor's growth among its causes, in megabytes. If the pace changed, `earlier` is
// the trend until then, and `steady` is the trend since.
pub data Growth { warm_up: F64 = 0.0, jumps: F64 = 0.0, earlier: F64? = none, steady: F64 = 0.0 }

pub fn Finding.growth(self) -> Growth {
  jumps = @jumps()
  var growth = Growth { jumps: jumps.sum(jump => jump.megabytes) }
  var warm = @floor.map(floor => floor.line().heights[0])
  if @floor is some(floor) and @has_trend() { growth.steady = floor.per_day() * floor.days() }

  if @bend is some(bend) {
    (first, latest) = (steady_ones(@troughs)[0].megabytes(), @troughs_to_fit())
    corner = warm else latest[0].megabytes()
    jumped = jumps.filter(jump => jump.after.at <= bend.at).sum(jump => jump.megabytes)

    // A flat start mustn't show a rounding error as growth.
    growth.earlier = (corner - first - jumped).round_to(6)
    if @floor is none {
      growth.steady = latest[latest.size - 1].megabytes() - corner - (growth.jumps - jumped)
    }

    warm = first
  }

  if @troughs.first_where(is_warm_up) is some(first)
      and @troughs.last_where(is_warm_up) is some(last) {
    growth.warm_up = (warm else last.megabytes()) - first.megabytes()
  }

  // All of a climb that's fading is warm-up, including the part that has a floor.
  if @verdict != :warming_up { return growth }
  Growth {
    warm_up: growth.warm_up + (growth.earlier else 0.0) + growth.steady,
    jumps: growth.jumps,
  }
}

pub fn Finding.has_trend(self) -> Bool {
  @verdict != :level and @floor is some(floor) and has_clear_slope(floor)
}
