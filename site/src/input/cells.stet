// Reads a time, a number or a size from one cell.
import zone
import ../rules/readings { Instant }

pub table Unit | label: Str | in_megabytes: F64 {
  bytes        | "bytes"    | 1.0 / 1_048_576.0
  kilobytes    | "KB"       | 1.0 / 1024.0
  megabytes    | "MB"       | 1.0
  gigabytes    | "GB"       | 1024.0
}

pub data Amount { number: F64, unit: Unit? }

// Reads ISO 8601, which is in UTC unless it has an offset, or Unix seconds or milliseconds.
pub fn parse_time(cell: Str) -> Instant? {
  if cell.to_float() is some(number) { return parse_unix_time(number) }
  text = (cell.strip_suffix("UTC") else cell).trim().replace("/", "-")
  parsed = try zone.parse_iso8601(text)
  var in_utc = copy parsed
  in_utc.offset = parsed.offset else 0
  Instant.of((try in_utc.moment()).ms())
}

// Smaller numbers are refused, since they are more likely to be sizes than times before 1973.
fn parse_unix_time(number: F64) -> Instant? {
  if not (1e8 <= number < 1e14) { return none }
  milliseconds = if number < 1e11 { number * 1000.0 } else { number }
  Instant.of(try milliseconds.round().to_int())
}

// Commas may only group thousands.
pub fn parse_number(cell: Str) -> F64? {
  groups = cell.cut('.').0.split(',').list()
  if groups.size > 1 and groups[1..].any(group => group.size != 3) { return none }
  number = try cell.replace(",", "").to_float()
  if number.is_finite() and number >= 0.0 { number } else { none }
}

pub fn parse_amount(cell: Str) -> Amount? {
  digits = cell.first_bytes((try cell.bytes.find_last_where(c => c.is_digit())) + 1)
  number = try parse_number(digits)
  suffix = (try cell.strip_prefix(digits)).trim()
  if suffix.is_empty() { return Amount { number, unit: none } }
  Amount { number, unit: try parse_unit(suffix.lower_ascii()) }
}

pub table parse_unit(word: Str) -> Unit? {
  "b" or "bytes"               => :bytes
  "k" or "kb" or "ki" or "kib" => :kilobytes
  "m" or "mb" or "mi" or "mib" => :megabytes
  "g" or "gb" or "gi" or "gib" => :gigabytes
  else                         => none
}
