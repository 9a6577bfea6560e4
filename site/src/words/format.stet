// Writes sizes, counts and times for people. Times are in UTC.
import time
import ../rules/readings { day, hour, minute }

const months: List<Text> = [
  "Jan", "Feb", "Mar", "Apr", "May", "Jun", "Jul", "Aug", "Sep", "Oct", "Nov", "Dec",
]

// Keeps about three significant digits, but never rounds away whole units.
pub fn number(value: F64) -> Text {
  magnitude = value.abs()
  places = if magnitude >= 100.0 {
    0
  } else if magnitude >= 10.0 {
    1
  } else if magnitude >= 0.1 {
    2
  } else {
    4
  }

  rounded = magnitude.round_to(places)
  digits = if places == 0 { rounded.to_int_clamped().with_commas() } else { exactly(rounded) }
  if value < 0.0 and rounded > 0.0 { "−{digits}" } else { digits }
}

pub fn exactly(value: F64) -> Text {
  text = value.without_exponent()
  text.strip_suffix(".0") else text
}

pub fn size(megabytes: F64) -> Text { "{number(megabytes)} MB" }

pub fn change(megabytes: F64) -> Text { "{sign(megabytes)}{size(megabytes)}" }

pub fn change_per_request(megabytes: F64) -> Text {
  kilobytes = megabytes * 1024.0
  amount = if kilobytes.abs() >= 1.0 {
    "{number(kilobytes)} KB"
  } else {
    "{number(kilobytes * 1024.0)} bytes"
  }

  "{sign(megabytes)}{amount}"
}

fn sign(value: F64) -> Str {
  if value > 0.0 { "+" } else { "" }
}

pub fn count(value: F64) -> Text {
  if value >= 1e9 { return "{number(value / 1e9)}B" }
  if value >= 1e6 { return "{number(value / 1e6)}M" }
  if value >= 1e4 { "{number(value / 1e3)}k" } else { number(value) }
}

pub fn duration(days: F64) -> Text {
  if days >= 730.0 { return amount_of((days / 365.0).round_to(1), "year") }
  if days >= 10.0 { return amount_of(days.round(), "day") }
  if days >= 2.0 { return amount_of(days.round_to(1), "day") }
  hours = days * 24.0
  if hours >= 1.0 {
    amount_of(hours.round(), "hour")
  } else {
    amount_of((hours * 60.0).ceil(), "minute")
  }
}

pub fn span(milliseconds: Int) -> Text { duration(F64(milliseconds) / F64(day)) }

// This rounds down, so that a span of under a day never reads as 24 hours.
pub fn short_span(milliseconds: Int) -> Text {
  if milliseconds >= hour {
    return amount_of(F64(10 * milliseconds / hour) / 10.0, "hour")
  }

  if milliseconds >= minute { return amount_of(F64(milliseconds / minute), "minute") }
  amount_of(F64(milliseconds) / 1000.0, "second")
}

// Unlike a span, this isn't rounded to one unit, so it tells the ticks of an axis apart.
pub fn age(milliseconds: Int) -> Text {
  counts = [milliseconds / day, milliseconds % day / hour, milliseconds % hour / minute]
  units = ["d", "h", "m"]
  parts = [0, 1, 2].filter(i => counts[i] > 0).map(i => "{counts[i]}{units[i]}")
  if parts.is_empty() { "0" } else { parts.join(" ") }
}

fn amount_of(amount: F64, noun: Str) -> Text {
  if amount == 1.0 { "1 {noun}" } else { "{exactly(amount)} {noun}s" }
}

pub fn date(at: Int) -> Text {
  found = date_of(at)
  "{months[found.month - 1]} {found.day}"
}

pub fn full_date(at: Int) -> Text { "{date(at)}, {date_of(at).year}" }

pub fn clock(at: Int) -> Text {
  "{(at.floor_mod(day) / hour).zero_pad(2)}:{(at.floor_mod(hour) / minute).zero_pad(2)}"
}

pub fn moment(at: Int) -> Text { "{date(at)} {clock(at)}" }

// This loses nothing, so it's the one to use for a reading's own time.
pub fn exact_moment(at: Int) -> Text {
  milliseconds = at.floor_mod(minute)
  fraction = if milliseconds % 1000 == 0 { "" } else { ".{(milliseconds % 1000).zero_pad(3)}" }
  "{date_of(at)} {clock(at)}:{(milliseconds / 1000).zero_pad(2)}{fraction}"
}

// No zone can move this in the box of restarts, even one that's chosen later.
pub fn restart_line(at: Int) -> Text { "{exact_moment(at)} UTC" }

fn date_of(at: Int) -> time.Date {
  time.date(Moment.checked_from_ms(at) else panic("the time is out of range"))
}
