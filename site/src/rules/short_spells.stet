// Without request counts, a few quiet or busy days look just like a lasting change. These rules say
// when a finding rests on so little. They change no verdict, and use no calendar.
import ./findings { Finding }

const days_in_a_week = 7.0

// If the floor covers only a short spell at the end of the stretch, this gives the pace of the whole
// stretch in megabytes a day, jumps aside.
pub fn pace_around_a_spell(finding: Finding) -> F64? {
  floor = try finding.floor
  first = finding.troughs[0]
  if finding.bend is none and not finding.has_warm_up() { return none }
  if floor.first().days_since(first) < 2.0 { return none }
  if floor.days() >= days_in_a_week or floor.driver != :unknown { return none }

  growth = finding.growth()
  (growth.warm_up + (growth.earlier else 0.0) + growth.steady) / floor.last().days_since(first)
}
