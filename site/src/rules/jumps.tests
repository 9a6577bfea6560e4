import ./fixtures { bent, ramp, spelled, troughs_of, with_noise, with_requests }
import ./readings { day }
import ../helpers { december, gist, pasted_finding }
import ../words/cautions { cautions }
import ../words/summary

fn marked(take troughs: List<Trough>) -> Text {
  mark_jumps(edit troughs)
  spelled(troughs)
}

fn levels(heights: [F64]) -> Text { marked(troughs_of(heights)) }

fn flat(count: Int, height: F64) -> List<F64> { ramp(count, height, 0.0) }

test "a step up or down begins a new level" {
  expect levels(flat(4, 500.0) + flat(4, 700.0) + flat(3, 600.0)) == "00001111222"
}

test "a jump is found on a rising, noisy floor" (seed: u8) {
  heights = with_noise(ramp(20, 500.0, 4.0) + ramp(20, 800.0, 4.0), 5.0, seed)
  expect levels(heights) == "0".repeat(20) + "1".repeat(20)
}

test "a trough that is partway up a jump is on neither level" {
  expect levels(flat(5, 500.0) + [600.0] + flat(5, 700.0)) == "00000s11111"
}

test "one odd trough is a stray, and not two jumps" {
  expect levels(flat(5, 500.0) + [900.0] + flat(5, 500.0)) == "00000s00000"
  expect levels(flat(8, 500.0) + flat(2, 900.0)) == "00000000ss"
}

test "a floor that takes off at the end stays in the trend" {
  expect levels(flat(12, 500.0) + ramp(6, 600.0, 100.0)) == "0".repeat(18)
}

test "three even rises are a climb, and uneven ones are a jump" {
  expect levels(flat(6, 500.0) + [600.0, 700.0] + flat(6, 800.0)) == "0".repeat(14)
  expect levels(flat(6, 500.0) + [520.0, 770.0] + flat(6, 800.0)) == "000000ss111111"
}

test "a jump is found in the middle of a late climb" {
  expect levels(flat(20, 500.0) + ramp(5, 520.0, 20.0) + ramp(5, 900.0, 20.0))
    == "0".repeat(25) + "11111"
}

test "three steps up are a staircase, which stays in the trend" {
  stairs = flat(3, 500.0) + flat(3, 600.0) + flat(3, 700.0)
  expect levels(stairs) == "000111222"
  expect levels(stairs + flat(3, 800.0)) == "000000000000"
}

test "under a second sawtooth, only the deep clearings make the floor" {
  tooth = ramp(6, 500.0, 20.0)
  expect levels(tooth + tooth + tooth + tooth) == "pppppp0ppppp0ppppp0ppppp"
}

test "a rise that a burst of requests explains is no jump" {
  heights = ramp(5, 500.0, 2.0) + ramp(5, 600.0, 2.0)
  expect levels(heights) == "0000011111"
  expect marked(with_requests(troughs_of(heights), heights)) == "0000000000"
}

test "a rise across a gap in the readings is no jump" {
  var troughs = troughs_of(ramp(5, 500.0, 2.0) + ramp(5, 590.0, 2.0))
  for edit trough in troughs[5..] { trough.reading.at += 10 * day }
  expect marked(troughs) == "0000000000"
}

test "very few troughs are left alone" { expect levels([]) == "" and levels([5.0, 900.0]) == "00" }

test "a step is found in a run that's half at one pace and half at another" {
  heights = ramp(21, 500.0, 20.0) + flat(10, 900.0) + flat(11, each(850.0, 1000.0))
  expect levels(heights) == "0".repeat(31) + "1".repeat(11)
}

// Large and small rises take turns, so this is neither a plateau nor an even climb.
fn uneven_climb(count: Int) -> List<F64> {
  List.filled_by(count, i => 600.0 + 110.0 * F64(i / 2) + 10.0 * F64(i % 2))
}

test "one or two odd troughs at the end are strays, and any more stay in the trend" {
  (before, count) = (each(40, 400), each(1..=30))
  ending = if count <= 2 { "s" } else { "0" }
  expect levels(flat(before, 500.0) + uneven_climb(count))
    == "0".repeat(before) + ending.repeat(count)
}

test "a jump takes up to three troughs, or a tenth of the run, and a longer climb is none" {
  (total, longest) = each((16, 3), (39, 3), (40, 4), (49, 4), (50, 5), (199, 19), (200, 20))
  count = each(1..=min(2 * longest, total / 2))
  before = total - count - 6
  heights = flat(before, 500.0) + uneven_climb(count) + flat(6, 9000.0)
  ending = if count <= longest { "s".repeat(count) + "111111" } else { "0".repeat(count + 6) }
  expect levels(heights) == "0".repeat(before) + ending
}

type Wait = Int where 6 <= it <= 30
type Waits = List<Wait> where 3 <= it.size <= 8

test "the drops have stopped just when the wait is twice the longest between any two" (
  first: Wait,
  waits: Waits,
) {
  teeth = ramp(first, 500.0, 20.0) + waits.flat_map(wait => ramp(wait, 500.0, 20.0))
  due = 2 * (waits.max() else panic("there are no waits"))
  (count, letter) = each((due - 1, "p"), (due, "0"))
  expect levels(teeth + ramp(1 + count, 500.0, 20.0)).ends_with("p0" + letter.repeat(count))
}

test "two steps down are jumps, and three are a second sawtooth" {
  stairs = flat(3, 800.0) + flat(3, 700.0) + flat(3, 600.0)
  expect levels(stairs) == "000111222"
  expect levels(stairs + flat(3, 500.0)) == "ppp0pp0pp0pp"
}

test "the deep clearings may have a jump of their own" {
  bases = flat(4, 500.0) + flat(3, 400.0)
  expect levels(bases.flat_map(base => ramp(6, base, 20.0))).replace("p", "") == "000111"
}

test "a stray between two levels that are nearly the same makes no jump" {
  expect levels(flat(5, 500.0) + [900.0] + flat(5, 502.0)) == "00000s00000"
}

test "a step that's no steeper than the climb beside it is no jump" {
  climb = flat(20, 500.0) + ramp(4, 600.0, 100.0)
  expect levels(climb + flat(6, 930.0)) == "0".repeat(30)
  expect not levels(climb + [930.0, 1130.0] + flat(6, 1160.0)).has('1')
}

test "two rises and a token third are no even climb" {
  expect levels(flat(6, 500.0) + [508.0, 516.0] + flat(6, 517.0)) == "000000s1111111"
}

test "a jump has to clear the floor's usual rise, and seven times its wobble" {
  leak = ramp(10, 500.0, 20.0)
  jitter = List.filled_by(15, i => if i % 3 == 1 { 504.0 } else { 500.0 })
  wave = List.filled_by(36, i => 500.0 + 10.0 * F64(30 * i).to_radians().sin())
  (before, too_small, enough) = each((leak, 250.0, 270.0), (jitter, 25.0, 35.0), (wave, 20.0, 40.0))
  expect not levels(before + before.map(height => height + too_small)).has('1')
  expect levels(before + before.map(height => height + enough)).ends_with("1".repeat(before.size))
}

test "three rises that are partly given back are a staircase too" {
  stairs = [500.0, 620.0, 600.0, 720.0, 700.0].flat_map(height => flat(3, height))
  expect levels(stairs) == "000111222333444"
  expect levels(stairs + flat(3, 820.0)) == "0".repeat(18)
}

test "a leak that begins under a job which gives it all back doesn't make a staircase of it" {
  heights = List.filled_by(120, i => F64(500 + 5 * max(0, i - 84) + 120 * (i / 6 % 2)))
  expect levels(heights).ends_with("19".repeat(6))
}

test "a late step is still a one-time jump" {
  finding = pasted_finding(december(bent([(71, 0.0), (1, 300.0), (11, 0.0)])))
  expect gist(finding) == "A one-time jump, and no sign of a leak | 0 MB a day | No forecast"
  expect finding.growth().jumps == 300.0
}

test "an uneven climb at the end is a leak, and isn't dropped as strays" {
  finding = pasted_finding(
    december(ramp(40, 500.0, 0.0) + [600.0, 620.0, 720.0, 740.0, 840.0, 860.0, 960.0, 980.0])
  )
  expect gist(finding).starts_with("A leak | +360 MB a day") and finding.forecast is not none
  expect finding.troughs.all(trough => trough.role() != :stray)
}

test "a long, uneven climb that has stopped is no jump" {
  climb = [600.0, 610.0, 710.0, 720.0, 820.0, 830.0, 930.0, 940.0, 1040.0]
  finding = pasted_finding(december(ramp(30, 500.0, 0.0) + climb + ramp(11, 1050.0, 0.0)))
  expect summary.headline(finding) == "It grew, and has leveled off" and finding.forecast is none
  expect finding.jumps().is_empty() and finding.troughs.all(trough => trough.role() != :stray)
}

test "a deep clearing isn't overdue while the wait is under twice the longest before" {
  finding =
    pasted_finding(december([6, 6, 18, 6, 6, 6, 6, 16].flat_map(count => ramp(count, 500.0, 20.0))))
  expect gist(finding) == "The floor is level | 0 MB a day | No forecast"
  expect finding.floor?.final_height() == 500.0
}

// Each day's job takes 120 MB for three troughs, and `kept` of that never comes back.
fn daily_job(kept: F64) -> List<F64> {
  List.filled_by(75, i => 500.0 + kept * F64(i / 6) + (if i % 6 < 3 { 0.0 } else { 120.0 }))
}

test "a daily job that keeps most of what it takes is a leak" {
  finding = pasted_finding(december(daily_job(100.0)))
  expect summary.headline(finding) == "A leak" and finding.jumps().is_empty()
  expect finding.forecast is some(forecast)
    and 95.0 <= forecast.per_day <= 105.0
    and summary.limit_date(forecast) == "Dec 16, 2026"
}

test "one that gives it all back isn't" {
  finding = pasted_finding(december(daily_job(0.0)))
  expect gist(finding) == "23 jumps, and no sign of a leak | 0 MB a day | No forecast"
  expect cautions(finding).is_empty()
}
