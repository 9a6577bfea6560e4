import ../helpers { december, december_sizes, gist, noisy_warm_up, pasted_finding }
import ../input/paste { Paste, parse }
import ../rules/fixtures { bent, ramp }

test "the report says from when the figures are measured" {
  (heights, since) = each(
    (bent([(47, 0.0), (36, 10.0)]), "Dec 9 00:00, when the pace changed"),
    (bent([(71, 0.0), (12, 50.0)]), "Dec 13 00:00, when the pace changed"),
    (bent([(41, 0.0), (42, 10.0)]), "Dec 8 00:00, when the pace changed"),
    (bent([(59, 1.0), (24, 11.0)]), "Dec 11 00:00, when the pace changed"),
    (bent([(47, 0.0), (18, 10.0), (18, 0.0)]), "Dec 12 00:00, when the pace changed"),
    (bent([(1, 200.0), (1, 100.0), (30, 2.0)]), "Dec 1 12:00, after the opening climb"),
  )

  expect report([pasted_finding(december(heights))], 100).lines()[2] == "Measured since {since}."
}

// Trough k is k hours after this time.
const midnight = "2026-12-01 00:00"

fn hourly(heights: [F64]) -> Text { december(heights, hours: 1) }

test "a noisy warm-up that has stopped in a run's first day gets no forecast" {
  expect gist(pasted_finding(hourly(noisy_warm_up()), restarts: midnight))
    == "Still warming up | +227 MB a day | Can't tell | No forecast"
}

test "nor does the last of a warm-up, after a change of pace" {
  finding = pasted_finding(
    hourly([565.0, 590.0, 610.0, 660.0, 675.0, 690.0, 685.0, 685.0, 700.0, 695.0, 695.0, 700.0]),
    restarts: midnight,
  )
  expect summary.measured_since(finding) == "Measured since Dec 1 05:00, when the pace changed."
  expect gist(finding) == "Still warming up | +70 MB a day | Can't tell | No forecast"
}

// Gives what the copied findings say of its being early.
fn early(finding: Finding) -> List<Text> {
  lines = report([finding], 100).lines().filter(line => line.contains("may still be warming up"))
  lines.map(line => Text(line))
}

fn early_at(age: Str) -> Text {
  "- It's early. The last fitted trough is only {age} into this run, which may still be warming up."
}

test "a leak has a caution until its last fitted trough is 24 hours old" {
  (young, aged) = (
    pasted_finding(hourly(ramp(23, 510.0, 10.0)), restarts: midnight),
    pasted_finding(hourly(ramp(24, 510.0, 10.0)), restarts: midnight),
  )
  expect gist(young) == "A leak | +240 MB a day | Can't tell | Dec 7, 2026"
  expect gist(aged) == gist(young)
  expect early(young) == [early_at("23 hours")] and early(aged).is_empty()

  // A stray isn't fitted, so it doesn't make the floor older.
  expect early(pasted_finding(hourly(ramp(23, 510.0, 10.0) + [1200.0]), restarts: midnight))
    == [early_at("23 hours")]
}

test "an old run's floor is young if the second cursor is in its first day" {
  (whole, part) = (
    pasted_finding(hourly(ramp(48, 510.0, 10.0)), restarts: midnight),
    pasted_finding(hourly(ramp(48, 510.0, 10.0)), restarts: midnight, until: 12),
  )
  expect gist(whole) == "A leak | +240 MB a day | Can't tell | Dec 7, 2026"
  expect gist(part) == gist(whole)
  expect early(whole).is_empty() and early(part) == [early_at("12 hours")]
}

test "the age is from the last restart before the run, or else from its first reading" {
  heights = ramp(12, 510.0, 10.0)
  expect early(pasted_finding(hourly(heights), restarts: "2026-11-30 12:00")).is_empty()
  expect early(pasted_finding(hourly(heights), restarts: "")) == [early_at("11.5 hours")]
  expect early(pasted_finding(hourly(heights), restarts: "2026-11-30 20:00\n2026-11-30 12:00"))
    == [early_at("16 hours")]
}

test "the caution comes with no limit too, and after the run has ended" {
  heights = ramp(12, 510.0, 10.0)
  expect early(pasted_finding(hourly(heights), restarts: midnight, limit: none))
    == [early_at("12 hours")]
  ended = pasted_finding(hourly(heights), restarts: "2026-12-01 00:00\n2026-12-01 13:00")
  expect early(ended) == [early_at("12 hours")]
  expect summary.cautions(ended)[1..] == ["This run ended in a restart on Dec 1 13:00."]
}

test "a young floor that's no leak has no such caution" {
  finding = pasted_finding(
    hourly(each(noisy_warm_up(), ramp(12, 500.0, 0.0), ramp(12, 500.0, -10.0))),
    restarts: midnight,
  )
  expect summary.cautions(finding).is_empty() and not summary.is_unsure(finding)
}

test "a young floor at exactly half its pace is still a leak" {
  heights: List<F64> = [500.0, 530.0, 540.0, 555.0, 570.0]
  expect gist(pasted_finding(hourly(heights + [575.0]), restarts: midnight))
    == "A leak | +350 MB a day | Can't tell | Dec 5, 2026"
  expect early(pasted_finding(hourly(heights + [575.0]), restarts: midnight))
    == [early_at("6 hours")]
  expect gist(pasted_finding(hourly(heights + [574.0]), restarts: midnight))
    == "Still warming up | +346 MB a day | Can't tell | No forecast"
}

test "rounding doesn't break that tie" (tenths: u16, scale: u8) {
  gains = [0.0, 30.0, 40.0, 55.0, 70.0, 75.0]
  heights = gains.map(gain => ((F64(tenths) + 1.0 + gain * F64(Int(scale) + 5)) / 10.0).round_to(1))
  expect pasted_finding(hourly(heights), restarts: midnight).verdict == :rising
}

test "a young floor's halves are fitted with its jumps taken out" {
  finding = pasted_finding(hourly(ramp(6, 510.0, 10.0) + ramp(14, 870.0, 10.0)), restarts: midnight)
  expect gist(finding) == "A leak | +240 MB a day | Can't tell | Dec 6, 2026"
  expect finding.jumps().map(jump => jump.megabytes.round_to(6)) == [300.0]
  expect early(finding) == [early_at("20 hours")]
}

// Every peak is 2,000 MB.
fn in_a_fixed_heap(heights: [F64]) -> Finding {
  pasted_finding(december_sizes(heights.flat_map(height => [2000.0, height]) + [2000.0]))
}

test "a leak is still followed when the heap is nearly full, and its teeth have shrunk" {
  (heights, expected) = each(
    (
      ramp(60, 500.0, 0.0) + ramp(24, 1500.0, 15.0),
      "A leak | +90 MB a day | Can't tell | Dec 17, 2026",
    ),
    (
      ramp(60, 500.0, 15.0) + ramp(12, 1425.0, 40.0),
      "A leak | +240 MB a day | Can't tell | Dec 13, 2026 18:18",
    ),
  )

  finding = in_a_fixed_heap(heights)
  expect gist(finding) == expected
  expect finding.troughs.map(trough => trough.megabytes()) == heights
}

// The last trough is at hour 192, and the longest wait for one is four hours.
fn never_cleared_again(until: Int = 9999) -> Finding {
  teeth = ramp(48, 500.0, 0.0).flat_map(height => [700.0, height])
  pasted_finding(december_sizes(teeth + ramp(61, 700.0, 20.0)), until: until)
}

test "a floor whose troughs stop long before its readings has a caution" {
  finding = never_cleared_again(until: each(9999, 206))
  expect gist(finding) == "The floor is level | 0 MB a day | No forecast"
  expect summary.is_unsure(finding)
    and report([finding], 100).lines().last()
      == "- The last trough is on Dec 9 00:00, long before the readings end. The floor doesn't cover what follows."
}

test "that takes a reading between the cursors, over three waits after the last trough" {
  finding = never_cleared_again(until: each(204, 205))
  expect summary.cautions(finding).is_empty() and not summary.is_unsure(finding)
}

test "the longest wait counts, and so does a last trough that isn't fitted" {
  // The wait for the seventh trough is eight hours, and the last is a stray at hour 56.
  six = ramp(6, 500.0, 0.0).flat_map(height => [700.0, height])
  (readings, expected) = each((12, false), (13, true))
  finding = pasted_finding(
    december_sizes(six + [600.0, 650.0] + six + [800.0, 600.0] + ramp(readings, 800.0, 1.0))
  )
  expect finding.troughs.last()?.role == :stray and summary.is_unsure(finding) == expected
  expect report([finding], 100).contains("The last trough is on Dec 3 08:00") == expected
}

test "with no floor, there's no such caution" {
  teeth = ramp(5, 500.0, 0.0).flat_map(height => [700.0, height])
  expect summary.cautions(pasted_finding(december_sizes(teeth + ramp(61, 700.0, 20.0)))).is_empty()
}

test "six readings of 0 are skipped, and don't hide a leak" {
  zeros = [1, 3, 5, 7, 9, 11].map(date => "2026-12-{date.zero_pad(2)} 05:00,0\n")
  readings = december(ramp(84, 510.0, 10.0)) + zeros.join("")
  finding = pasted_finding(readings)
  expect gist(finding) == "A leak | +60 MB a day | Can't tell | Dec 26, 2026"
  expect finding.floor?.troughs.size == 84

  parsed = parse(Paste { readings })
  expect parsed.problems.map(problem => problem.line) == [170, 171, 172, 173, 174, 175]
  expect parsed.can_be_inspected()
}

fn with_daily_swing(heights: [F64]) -> List<F64> {
  swing = [0.0, 100.0, 200.0, 200.0, 100.0, 0.0]
  List.filled_by(heights.size, i => heights[i] + swing[i % 6])
}

test "a steady leak under a daily swing is a leak" {
  expect gist(pasted_finding(december(with_daily_swing(ramp(42, 505.0, 5.0)))))
    == "A leak | +30 MB a day | Can't tell | Jan 18, 2027"
  expect pasted_finding(december(with_daily_swing(ramp(each(39..=62), 505.0, 5.0)))).verdict
    == :rising
}

test "the swing by itself is level, with no caution" {
  finding = pasted_finding(december(with_daily_swing(ramp(42, 500.0, 0.0))))
  expect summary.headline(finding) == "The floor is level" and summary.cautions(finding).is_empty()
}

fn low_caution(pace: Str) -> Text {
  "The daily low has risen three days running, by {pace} MB a day, which may be a leak."
}

test "a floor that's called level has a caution once its daily low has risen three days running" {
  finding = pasted_finding(december(with_daily_swing(ramp(24, 505.0, 5.0))))
  expect summary.headline(finding) == "The floor is level" and finding.forecast is none
  expect summary.cautions(finding) == [low_caution("30")] and summary.is_unsure(finding)
  expect report([finding], 100).lines().last() == "- {low_caution("30")}"
}

test "that takes four days between the cursors, and a leak doesn't need it" {
  heights = with_daily_swing(ramp(42, 505.0, 5.0))
  finding = each(
    pasted_finding(december(heights[..18])),
    pasted_finding(december(heights), until: 4 * 18),
    pasted_finding(december(heights)),
  )
  expect not report([finding], 100).contains("daily low") and not summary.is_unsure(finding)
}

test "a rising daily low gets its caution with no floor too" {
  finding = pasted_finding(december(ramp(4, 500.0, 10.0), hours: 24))
  expect finding.verdict == :too_few and summary.cautions(finding) == [low_caution("10")]
}

test "the memory in use is read, and not what's spare or the heap's size" {
  names = each(
    "mem_unused,mem_used",
    "heap_idle_mb,heap_inuse_mb",
    "mem_cached,mem_used",
    "mem_remaining,used_mb",
    "heap_size,heap_used",
    "HeapMemoryUsage.init,HeapMemoryUsage.used",
  )

  rows = parse(Paste { readings: december(ramp(24, 510.0, 10.0)) }).recording.readings
    .map(it => { "{it.at},{2048.0 - it.megabytes},{it.megabytes}\n" })

  expect gist(pasted_finding("time,{names}\n" + rows.join("")))
    == "A leak | +60 MB a day | Can't tell | Dec 26, 2026"
}

test "a first line of sep=, doesn't hide the heading or its unit" {
  readings = "sep=,\ntime,heap_gb\n" + december(ramp(24, 1.01, 0.01), tooth: 0.2)
  expect gist(pasted_finding(readings)) == "A leak | +61.4 MB a day | Can't tell | Dec 17, 2026"
  expect parse(Paste { readings }).problems.is_empty()
}
