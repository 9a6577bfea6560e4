// Reads a time, a number or a size from one cell.
import zone
import ../rules/readings { Instant }

pub table Unit | label: Str | in_megabytes: F64 {
  bytes        | "bytes"    | 1.0 / 1_048_576.0
  kilobytes    | "KB"       | 1.0 / 1024.0
  megabytes    | "MB"       | 1.0
  gigabytes    | "GB"       | 1024.0
}

pub data Amount { number: F64, unit: Unit? }

// Reads ISO 8601, which is in UTC unless it has an offset, or Unix seconds or milliseconds.
pub fn parse_time(cell: Str) -> Instant? {
  if cell.to_float() is some(number) {
    return if is_two_times(cell) { none } else { parse_unix_time(number) }
  }

  parsed = try parse_iso(cell)
  var in_utc = copy parsed
  in_utc.offset = parsed.offset else 0
  Instant.of((try in_utc.moment()).ms())
}

// Slashes may stand for a date's dashes. A later one would turn what follows it into an offset.
pub fn parse_iso(cell: Str) -> zone.ParsedTime? {
  text = (cell.strip_suffix("UTC") else cell).trim()
  date = text.first_bytes(10)
  zone.parse_iso8601(date.replace("/", "-") + (try text.strip_prefix(date)))
}

// Beside a semicolon, the comma between two Unix times is read as a decimal mark.
fn is_two_times(cell: Str) -> Bool {
  (whole, some(fraction)) = cell.cut('.') else return false
  whole.size > 9 and fraction.size > 9
}

// Smaller numbers are refused, since they are more likely to be sizes than times before 1973.
fn parse_unix_time(number: F64) -> Instant? {
  if not (1e8 <= number < 1e14) { return none }

  // These are dates such as 202603040506, with or without seconds, and not times in 1976 or 2612.
  if 2e11 <= number < 2.1e11 or 2e13 <= number < 2.1e13 { return none }
  milliseconds = if number < 1e11 { number * 1000.0 } else { number }
  Instant.of(try milliseconds.round().to_int())
}

// Whether a cell that can't be read as a time seems meant as one, or has one inside it.
pub fn looks_like_a_time(cell: Str) -> Bool {
  begins_like_one = cell.bytes.first() is some('0'..='9')
    and (cell.has(':') or cell.bytes.count(c => c is '-' | '/') >= 2)
  shape = " {cell.lower_ascii().bytes.map(shape_of).utf8_lossy()} "
  begins_like_one or time_shapes.any(part => shape.contains(part))
}

const time_shapes: List<Text> = [" 9999999999", "9999-99-99", " 9:99", " 99:99", "9am ", "9pm "]

fn shape_of(byte: u8) -> u8 {
  match byte {
    '0'..='9' => '9'
    '-' | '/' => '-'
    'a'..='z' | ':' | '.' => byte
    else => ' '
  }
}

// Commas may only group thousands.
pub fn parse_number(cell: Str) -> F64? {
  if cell.has(',') and not groups_thousands(cell) { return none }
  number = try cell.replace(",", "").to_float()
  if number.is_finite() and number >= 0.0 { number } else { none }
}

fn groups_thousands(cell: Str) -> Bool {
  (whole, fraction) = cell.cut('.')
  groups = whole.split(',').list()
  groups[0].size is 1..=3
    and not whole.starts_with("0")
    and groups[1..].all(group => group.size == 3)
    and fraction?.has(',') != true
}

pub fn parse_amount(cell: Str) -> Amount? {
  digits = cell.first_bytes((try cell.bytes.find_last_where(c => c.is_digit())) + 1)
  number = try parse_number(digits)
  suffix = (try cell.strip_prefix(digits)).trim()
  if suffix.is_empty() { return Amount { number, unit: none } }
  Amount { number, unit: try parse_unit(suffix.lower_ascii()) }
}

pub table parse_unit(word: Str) -> Unit? {
  "b" or "bytes"                              => :bytes
  "k" or "kb" or "ki" or "kib" or "kilobytes" => :kilobytes
  "m" or "mb" or "mi" or "mib" or "megabytes" => :megabytes
  "g" or "gb" or "gi" or "gib" or "gigabytes" => :gigabytes
  else                                        => none
}
