import ./findings { Finding }
import ./fixtures { first_finding, ramp, with_daily_swing }
import ./readings { Reading, day }
import ./runs { Recording }
import ./verdicts { has_clear_slope }
import ../helpers { december, gist, pasted_finding }
import ../words/cautions { cautions }
import ../words/summary

// A sharp swing steps up and down, and a busy one is flat for two thirds of the day.
type Shape = smooth | busy | sharp
type Swing = Int where 20 <= it <= 300
type Gain = Int where 5 <= it <= 100
type Days = Int where 6 <= it <= 30
type PerDay = Int where 6 <= it <= 48

type Server {
  shape: Shape,
  swing: Swing,
  gain: Gain,
  days: Days,
  per_day: PerDay,
  phase: u8,
  more: u8,
}

// The floor gains that much a day until it has run for `leaks_for` days.
fn Server.finding(self, leaks_for: F64) -> Finding {
  var readings = List<Reading>()
  for i in 0..@days * @per_day + @more % @per_day {
    share = F64((i + @phase) % @per_day) / F64(@per_day)
    wave = (360.0 * share).to_radians().sin()
    held = match @shape {
      :smooth => (1.0 + wave) / 2.0
      :busy => max(0.0, 2.0 * wave - 1.0)
      :sharp => if share < 0.5 { 0.0 } else { 1.0 }
    }

    leaked = F64(@gain) * min(leaks_for, F64(i) / F64(@per_day))
    (at, megabytes) = (day + i * day / @per_day, 500.0 + leaked + F64(@swing) * held)
    readings.push(Reading { at: at - 1000, megabytes: megabytes + 1000.0 })
    readings.push(Reading { at, megabytes })
  }

  last = readings[readings.size - 1]
  readings.push(Reading { at: last.at + 1000, megabytes: last.megabytes + 1000.0 })
  first_finding(Recording { readings })
}

// A short swing's own turn can still pass for a change of pace, as README.md says.
test "a steady leak under any daily swing is a leak, if its slope is clear" (server: Server) {
  finding = server.finding(leaks_for: 99.0)
  if finding.bend is none and finding.floor is some(floor) and has_clear_slope(floor) {
    expect finding.verdict == :rising
  }
}

test "a daily swing is no leak by itself" (server: Server) {
  finding = server.finding(leaks_for: 0.0)
  if finding.bend is none { expect finding.verdict != :rising }
}

test "a leak that stopped a third of the run ago doesn't keep its daily gain" (server: Server) {
  finding = server.finding(leaks_for: F64(each(1, 2) * server.days) / 3.0)
  if finding.bend is none and finding.floor is some(floor) {
    expect not keeps_its_daily_gain(floor, finding.troughs)
    expect not always_gains_in_a_day(floor, finding.troughs)
  }
}

test "a steady leak under a daily swing is a leak" {
  expect gist(pasted_finding(december(with_daily_swing(ramp(42, 505.0, 5.0)))))
    == "A leak | +30 MB a day | Can't tell | Jan 18, 2027"
  expect pasted_finding(december(with_daily_swing(ramp(each(39..=62), 505.0, 5.0)))).verdict
    == :rising
}

test "the swing by itself is level, with no caution" {
  finding = pasted_finding(december(with_daily_swing(ramp(42, 500.0, 0.0))))
  expect summary.headline(finding) == "The floor is level" and cautions(finding).is_empty()
}
