import ./fixtures { bent, ramp, two_weeks, with_noise }
import ../helpers { december, gist, pasted_finding }
import ../words/cautions { cautions }
import ../words/report { report }
import ../words/summary

// Gives what the copied findings say of a quiet or busy spell.
fn doubts(finding: Finding) -> List<Text> {
  lines = report([finding], 100).lines().filter(line => line.contains("quiet or busy"))
  lines.map(line => Text(line))
}

fn doubt_of(pace: Str) -> Text {
  "- With no request counts, this may be only a quiet or busy spell. Over the whole stretch the floor moved {pace} MB a day, jumps aside."
}

test "a weekday leak that ends on a quiet weekend gets a caution" {
  (count, expected, pace) = each(
    (78, "It grew, and has leveled off", "+61.9"),
    (36, "A warm-up, and no sign of a leak", "+59.1"),
  )

  finding = pasted_finding(december(two_weeks(0.0)[..count]))
  expect gist(finding) == "{expected} | 0 MB a day | No forecast"
  expect doubts(finding) == [doubt_of(pace)]
}

test "a leak that slows at weekends keeps its forecast, and gets the caution too" {
  finding = pasted_finding(december(two_weeks(6.0)))
  expect gist(finding) == "A leak | +36 MB a day | Can't tell | Dec 30, 2026"
  expect doubts(finding) == [doubt_of("+73.2")]
}

test "the caution lasts until the floor spans seven days" {
  expect doubts(pasted_finding(december(two_weeks(0.0) + ramp(29, 1310.0, 0.0))))
    == [doubt_of("+45")]
  expect cautions(pasted_finding(december(two_weeks(0.0) + ramp(30, 1310.0, 0.0)))).is_empty()
}

test "it takes two days between the cursors before the floor begins" {
  // The first leg of each is a warm-up, and then a flat start.
  (before, after, pace) = each((15.0, 0.0, "+30"), (0.0, 15.0, "+60"))
  expect doubts(pasted_finding(december(bent([(12, before), (24, after)])))) == [doubt_of(pace)]
  expect doubts(pasted_finding(december(bent([(11, before), (24, after)])))).is_empty()

  // The pace changes at trough 66.
  expect doubts(pasted_finding(december(two_weeks(0.0)), from: 4 * 54)) == [doubt_of("+45")]
  expect cautions(pasted_finding(december(two_weeks(0.0)), from: 4 * 55)).is_empty()
}

test "the pace of the whole stretch leaves out jumps, and ends at the last fitted trough" {
  heights = bent([(12, 0.0), (1, 300.0), (11, 0.0), (24, 15.0), (12, 0.0), (2, 400.0)])
  expect doubts(pasted_finding(december(heights))) == [doubt_of("+36")]
}

test "a short floor that's the whole stretch, or follows partial clearings, gets no such caution" {
  deep = List.filled_by(6, _ => ramp(6, 500.0, 20.0)).flat_map(tooth => tooth)
  heights = each(ramp(36, 500.0, 15.0), ramp(36, 500.0, 0.0), ramp(12, 380.0, 20.0) + deep)
  finding = pasted_finding(december(heights))
  expect finding.floor is not none and doubts(finding).is_empty()
}

// A day has six troughs. Its gain comes on the last `busy` of them, as it may in working hours.
type Days = Int where 3 <= it <= 30
type Busy = Int where 1 <= it <= 6
type Gain = Int where 30 <= it <= 600
type Working { days: Days, busy: Busy, gain: Gain }

fn Working.legs(self) -> List<(Int, F64)> {
  gain = F64(@gain) / F64(@busy)
  List.filled_by(2 * @days, i => if i % 2 == 0 { (6 - @busy, 0.0) } else { (Int(@busy), gain) })
}

fn is_a_bare_all_clear(finding: Finding) -> Bool {
  finding.verdict is not :rising | :too_few | :warming_up
    and not cautions(finding).any(caution => caution.contains("request counts"))
}

test "a few quiet days after days of climbing never get an all-clear without a caution" (
  flat: u8,
  working: Working,
  seed: u8,
) {
  quiet = each(3, 6, 12, 18, 24, 36)
  heights = bent([(Int(flat), 0.0)] + working.legs() + [(quiet, 0.0)])
  noise = each(0.0, 0.03 * F64(working.gain))
  expect not is_a_bare_all_clear(pasted_finding(december(with_noise(heights, noise, seed))))
}

test "nor do they if the climb came in lumps, and no change of pace is found" {
  (flat, days, quiet, expected) =
    each((0, 4, 12, "It grew, and has leveled off"), (60, 3, 12, "The floor is level"))

  lumps = Working { days, busy: 1, gain: 90 }.legs()
  finding = pasted_finding(december(bent([(flat, 0.0)] + lumps + [(quiet, 0.0)])))
  expect summary.headline(finding) == expected and summary.measured_since(finding) is none
  expect cautions(finding) == [
    "The troughs have climbed in the last week. It takes request counts to tell a lasting stop from a few quiet days.",
  ]
}

test "nor if one of the lumps passes for a jump" {
  (flat, days, noise, seed) =
    each((30, 12, 0.0, 0), (31, 15, 0.0, 0), (10, 3, 0.9, 0), (26, 6, 0.9, 27))
  heights = bent([(flat, 0.0)] + Working { days, busy: 2, gain: 30 }.legs() + [(36, 0.0)])
  finding = pasted_finding(december(with_noise(heights, noise, seed)))
  expect not finding.jumps().is_empty() and not is_a_bare_all_clear(finding)
}

test "a quiet week, a day's warm-up or a one-time jump gets its all-clear with no caution" {
  legs = each(
    Working { days: 4, busy: 1, gain: 90 }.legs() + [(42, 0.0)],
    [(6, 50.0), (24, 0.0)],
    [(30, 0.0), (1, 300.0), (12, 0.0)],
  )

  finding = pasted_finding(december(bent(legs)))
  expect finding.verdict is :level | :leveled_off and cautions(finding).is_empty()
}

test "noise, with or without a jump, gets that caution at most once in a hundred" {
  flat = ramp(each(14, 20, 40, 100), 500.0, 0.0) + ramp(each(0, 12), 800.0, 0.0)
  findings = List.filled_by(200, seed => pasted_finding(december(with_noise(flat, 10.0, seed))))
  expect findings.count(finding => report([finding], 100).contains("last week")) <= 2
}
