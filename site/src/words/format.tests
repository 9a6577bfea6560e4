test "numbers keep about three digits" {
  expect [12_345.6, 45.67, 4.0, 0.0123, -7.5, -1e-9].map(number)
    == ["12,346", "45.7", "4", "0.0123", "−7.5", "0"]
  expect [950.0, 25_000.0, 1_840_000.0].map(count) == ["950", "25k", "1.84M"]
}

test "a change has a sign, and a unit that suits it" {
  expect change(40.0) == "+40 MB" and change(-40.0) == "−40 MB"
  expect change_per_request(0.01) == "+10.2 KB"
  expect change_per_request(24e-6) == "+25.2 bytes"
}

test "a duration has a unit that suits it" {
  expect [0.01, 0.04, 1.5, 2.54, 35.4, 1000.0].map(duration)
    == ["15 minutes", "58 minutes", "36 hours", "2.5 days", "35 days", "2.7 years"]
}

test "times are written in UTC" {
  expect moment(1_772_600_767_080) == "Mar 4 05:06"
  expect full_date(1_772_600_767_080) == "Mar 4, 2026"
  expect exact_moment(1_772_600_767_080) == "2026-03-04 05:06:07.080"
}

test "a forecast past the year 9999 can still be written" {
  expect not full_date(253_402_300_799_999 + 3650 * day).is_empty()
}

test "an age is given to the minute" {
  expect [0, 15 * minute, 75 * minute, 36 * hour, 14 * day].map(age)
    == ["0", "15m", "1h 15m", "1d 12h", "14d"]
}

test "a short span is rounded down" {
  expect [1500, minute, hour - 1, hour, 690 * minute, 23 * hour, day - 1].map(short_span)
    == ["1.5 seconds", "1 minute", "59 minutes", "1 hour", "11.5 hours", "23 hours", "23.9 hours"]
}
