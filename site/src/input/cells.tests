test "one instant can be written in many ways" {
  text = each(
    "2026-03-04T05:06:00Z",
    "2026-03-04 05:06",
    "2026/03/04 05:06:00 UTC",
    "2026-03-04T06:06:00+01:00",
    "2026-03-04 06:06+01:00",
    "2026-03-03 21:06:00 -0800",
    "1772600760",
    "1772600760.000",
    "1772600760000",
  )

  expect parse_time(text) == 1_772_600_760_000
}

test "a time that could be misread is refused" {
  expect parse_time(each("", "512", "NaN", "03/04/2026", "2026-02-30", "2026-03-04 05:06 PST"))
    is none
}

test "a size may have a unit, and commas between its thousands" {
  expect parse_amount("1,024.5") == Amount { number: 1024.5, unit: none }
  expect parse_amount("1.5 GiB") == Amount { number: 1.5, unit: :gigabytes }
  expect parse_amount("512Mi") == Amount { number: 512.0, unit: :megabytes }
  expect parse_amount("5.2e+08") == Amount { number: 5.2e8, unit: none }
}

test "a size that could be misread is refused" {
  expect parse_amount(each("", "NaN", "-5", "512,5", "80%", "1e999", "é5é")) is none
}

test "a decimal comma is never taken to group thousands where it couldn't" {
  expect parse_amount(each("0,512 GB", "1234,567", ",512", "1.234,5")) is none
}

test "a Unix time is in milliseconds once it has twelve digits" {
  expect parse_time("99999999999") == 99_999_999_999_000
  expect parse_time("100000000000") == 100_000_000_000
}
