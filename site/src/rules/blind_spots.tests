import ./fixtures { ramp, troughs_of, with_daily_swing }
import ../helpers { december, december_sizes, gist, pasted_finding }
import ../words/cautions { cautions, is_unsure }
import ../words/report { report }
import ../words/summary

// There are four troughs in a day, and the first of each is its low.
fn days_with_lows(lows: [F64]) -> List<Trough> {
  troughs_of(lows.flat_map(low => [low, 900.0, 950.0, 900.0]))
}

test "the pace is a third of the rise from the first of the last four lows" {
  expect rise_of_daily_lows(days_with_lows([100.0, 500.0, 510.0, 600.0, 650.0])) == 50.0
}

test "each low has to be over 1% above the one before" (tenths: u16) {
  var lows = ramp(4, 0.0, 0.0)
  (low, tie) = (F64(Int(tenths) % 7000 + 1) / 10.0, each(1..=3))
  for i in 0..4 {
    lows[i] = if i < tie { low / 1.1.powi(tie - 1 - i) } else { low * 1.1.powi(i - tie + 1) }
  }

  lows[tie] = (1.01 * low).round_to(3)
  expect rise_of_daily_lows(troughs_of(lows.flat_map(it => [it; 4]))) is none
  lows[tie] += 0.001
  expect rise_of_daily_lows(troughs_of(lows.flat_map(it => [it; 4]))) is not none
}

test "a trough exactly 24 hours before the last belongs to the day before" {
  heights = [500.0, 600.0, 700.0].flat_map(low => [900.0, 900.0, 900.0, low]) + ramp(4, 800.0, 0.0)
  expect rise_of_daily_lows(troughs_of(heights)) == 100.0
  expect rise_of_daily_lows(troughs_of(heights[3..])) == 100.0
  expect rise_of_daily_lows(troughs_of(heights[4..])) is none
}

test "a day with no trough has no low" {
  troughs = days_with_lows([400.0, 500.0, 600.0, 700.0, 800.0])
  expect rise_of_daily_lows(troughs[..8] + troughs[12..]) is none
  expect rise_of_daily_lows([]) is none
}

test "warm-up, strays and jumps count, and partial clearings don't" {
  var troughs = days_with_lows([500.0, 530.0, 560.0, 590.0, 100.0])
  for edit trough in troughs[16..] { trough.kind = :partial }
  troughs[0].is_in_warm_up = true
  troughs[4].kind = :stray
  for edit trough in troughs[8..] { trough.level = 1 }
  expect rise_of_daily_lows(troughs) == 30.0
}

fn low_caution(pace: Str) -> Text {
  "The daily low has risen three days running, by {pace} MB a day, which may be a leak."
}

test "a floor that's called level has a caution once its daily low has risen three days running" {
  finding = pasted_finding(december(with_daily_swing(ramp(24, 505.0, 5.0))))
  expect summary.headline(finding) == "The floor is level" and finding.forecast is none
  expect cautions(finding) == [low_caution("30")] and is_unsure(finding)
  expect report([finding], 100).lines().last() == "- {low_caution("30")}"
}

test "that takes four days between the cursors, and a leak doesn't need it" {
  heights = with_daily_swing(ramp(42, 505.0, 5.0))
  finding = each(
    pasted_finding(december(heights[..18])),
    pasted_finding(december(heights), until: 4 * 18),
    pasted_finding(december(heights)),
  )
  expect not report([finding], 100).contains("daily low") and not is_unsure(finding)
}

test "a rising daily low gets its caution with no floor too" {
  finding = pasted_finding(december(ramp(4, 500.0, 10.0), hours: 24))
  expect finding.verdict == :too_few and cautions(finding) == [low_caution("10")]
}

// The last trough is at hour 192, and the longest wait for one is four hours.
fn never_cleared_again(until: Int = 9999) -> Finding {
  teeth = ramp(48, 500.0, 0.0).flat_map(height => [700.0, height])
  pasted_finding(december_sizes(teeth + ramp(61, 700.0, 20.0)), until: until)
}

test "a floor whose troughs stop long before its readings has a caution" {
  finding = never_cleared_again(until: each(9999, 206))
  expect gist(finding) == "The floor is level | 0 MB a day | No forecast"
  expect is_unsure(finding)
    and report([finding], 100).lines().last()
      == "- The last trough is on Dec 9 00:00, long before the readings end. The floor doesn't cover what follows."
}

test "that takes a reading between the cursors, over three waits after the last trough" {
  finding = never_cleared_again(until: each(204, 205))
  expect cautions(finding).is_empty() and not is_unsure(finding)
}

test "the longest wait counts, and so does a last trough that isn't fitted" {
  // The wait for the seventh trough is eight hours, and the last is a stray at hour 56.
  six = ramp(6, 500.0, 0.0).flat_map(height => [700.0, height])
  (readings, expected) = each((12, false), (13, true))
  finding = pasted_finding(
    december_sizes(six + [600.0, 650.0] + six + [800.0, 600.0] + ramp(readings, 800.0, 1.0))
  )
  expect finding.troughs.last()?.role() == :stray and is_unsure(finding) == expected
  expect report([finding], 100).contains("The last trough is on Dec 3 08:00") == expected
}

test "with no floor, there's no such caution" {
  teeth = ramp(5, 500.0, 0.0).flat_map(height => [700.0, height])
  expect cautions(pasted_finding(december_sizes(teeth + ramp(61, 700.0, 20.0)))).is_empty()
}
