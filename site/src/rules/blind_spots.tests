import ./fixtures { ramp, troughs_of }

// There are four troughs in a day, and the first of each is its low.
fn days_with_lows(lows: [F64]) -> List<Trough> {
  troughs_of(lows.flat_map(low => [low, 900.0, 950.0, 900.0]))
}

test "the pace is a third of the rise from the first of the last four lows" {
  expect rise_of_daily_lows(days_with_lows([100.0, 500.0, 510.0, 600.0, 650.0])) == 50.0
}

test "each low has to be over 1% above the one before" (tenths: u16) {
  var lows = ramp(4, 0.0, 0.0)
  (low, tie) = (F64(Int(tenths) % 7000 + 1) / 10.0, each(1..=3))
  for i in 0..4 {
    lows[i] = if i < tie { low / 1.1.powi(tie - 1 - i) } else { low * 1.1.powi(i - tie + 1) }
  }

  lows[tie] = (1.01 * low).round_to(3)
  expect rise_of_daily_lows(troughs_of(lows.flat_map(it => [it; 4]))) is none
  lows[tie] += 0.001
  expect rise_of_daily_lows(troughs_of(lows.flat_map(it => [it; 4]))) is not none
}

test "a trough exactly 24 hours before the last belongs to the day before" {
  heights = [500.0, 600.0, 700.0].flat_map(low => [900.0, 900.0, 900.0, low]) + ramp(4, 800.0, 0.0)
  expect rise_of_daily_lows(troughs_of(heights)) == 100.0
  expect rise_of_daily_lows(troughs_of(heights[3..])) == 100.0
  expect rise_of_daily_lows(troughs_of(heights[4..])) is none
}

test "a day with no trough has no low" {
  troughs = days_with_lows([400.0, 500.0, 600.0, 700.0, 800.0])
  expect rise_of_daily_lows(troughs[..8] + troughs[12..]) is none
  expect rise_of_daily_lows([]) is none
}

test "warm-up, strays and jumps count, and partial clearings don't" {
  var troughs = days_with_lows([500.0, 530.0, 560.0, 590.0, 100.0])
  for edit trough in troughs[16..] { trough.role = :partial }
  troughs[0].role = :warm_up
  troughs[4].role = :stray
  for edit trough in troughs[8..] { trough.level = 1 }
  expect rise_of_daily_lows(troughs) == 30.0
}
