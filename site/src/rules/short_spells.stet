// Without request counts, a few quiet or busy days look just like a lasting change. These rules say
// when a finding rests on so little. They change no verdict, and use no calendar.
import ./findings { Finding }
import ./floors { Jump, fewest_troughs, least_move }
import ./troughs { Trough, steady_ones }

const days_in_a_week = 7.0

// If the floor covers only a short spell at the end of the stretch, this gives the pace of the
// whole stretch in megabytes a day, jumps aside.
pub fn pace_around_a_spell(finding: Finding) -> F64? {
  floor = try finding.floor
  first = finding.troughs[0]
  if finding.bend is none and not finding.has_warm_up() { return none }
  if floor.first().days_since(first) < 2.0 { return none }
  if floor.days() >= days_in_a_week or floor.driver != :unknown { return none }

  growth = finding.growth()
  (growth.warm_up + (growth.earlier else 0.0) + growth.steady) / floor.last().days_since(first)
}

// A lumpy or noisy climb may show no change of pace, and then lies inside a floor that's called
// level. This finds one that reached into the floor's last week, unless the rule above has already
// cast that doubt.
pub fn has_climbed_lately(finding: Finding) -> Bool {
  floor = finding.floor else return false
  if finding.verdict is not :level | :leveled_off or floor.driver != :unknown { return false }
  if floor.days() <= 2.0 or pace_around_a_spell(finding) is not none { return false }

  troughs = steady_ones(finding.troughs)
  days = if floor.days() < days_in_a_week { floor.days() - 1.0 } else { days_in_a_week }

  // The last lump may have been marked as a jump, so jumps are only set aside over a longer time.
  ends_higher(troughs, days, []) and ends_higher(troughs, days + 3.0, finding.jumps())
}

// Whether the whole last day is above the whole day that ended `days` earlier, or else the first
// day. A few troughs are often above a few others by chance, so a day is taken to have six or more.
fn ends_higher(troughs: [Trough], days: F64, set_aside: [Jump]) -> Bool {
  last = troughs[troughs.size - 1]
  in_a_day = max(fewest_troughs, troughs.count(trough => last.days_since(trough) < 1.0))
  until = max(in_a_day, troughs.count(trough => last.days_since(trough) >= days))
  earlier = troughs[until - in_a_day..until].map(trough => without_jumps(trough, set_aside))
  top = (earlier.max() else return false) + least_move * last.megabytes()
  troughs.last_items(in_a_day).all(trough => without_jumps(trough, set_aside) > top)
}

// A jump's fitted size takes in any lumps around it. So this goes by the readings on either side,
// and allows a quarter more for their noise.
fn without_jumps(trough: Trough, jumps: [Jump]) -> F64 {
  so_far = jumps.filter(jump => jump.after.at <= trough.reading.at)
  steps = so_far.map(jump => jump.after.megabytes - jump.before.megabytes)
  trough.megabytes() - steps.sum(step => step + 0.25 * step.abs())
}
