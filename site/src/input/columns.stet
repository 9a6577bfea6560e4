// Finds a heading, and works out from it what each column holds.
import ./cells { Unit, looks_like_a_time, parse_amount, parse_time }
import ./names { fit_as_memory, is_a_rate, names_requests, unit_in, words_of }
import ./rows { Row, has_digit }
import ../rules/traffic { CountKind }

// The time is always in the first column.
pub data Columns {
  memory: Int = 1,
  requests: Int? = 2,
  unit: Unit? = none,
  count_kind: CountKind? = none,
}

// Only a first row can be a heading, and only if nothing in it looks like a time or an amount.
pub fn has_heading(rows: [Row]) -> Bool {
  first = rows.first() else return false
  parse_time(first.cells[0]) is none and not first.cells.any(cell => is_data(cell))
}

fn is_data(cell: Str) -> Bool {
  cell.bytes.first() is some('0'..='9')
    and (looks_like_a_time(cell) or parse_amount(cell) is not none)
}

pub fn without_heading(rows: [Row]) -> [Row] {
  if has_heading(rows) { rows[1..] } else { rows }
}

pub fn heading_of(rows: [Row]) -> Row? {
  if has_heading(rows) { rows[0] } else { none }
}

// A column that the heading gives no name is called by its number.
pub fn name_of_column(heading: Row, column: Int) -> Text {
  name = heading.cells.get(column) else ""
  if name.is_empty() { "column {column + 1}" } else { "“{name}”" }
}

// A comma inside a number pushes the rest of the row past the heading's last name. Or else, as in
// "2026-03-05 10,000", the number's first half passes for an hour.
pub fn has_a_cut_number(row: Row, heading: Row) -> Bool {
  ends_in_an_hour = row.cells[0].cut(' ').1?.size == 2
  (row.cells.get(heading.cells.size) is some(extra) and parse_amount(extra) is not none)
    or (ends_in_an_hour and row.separator == ',' and heading.separator == ' ')
}

// Under a heading, a column only counts as requests if its name says so.
pub fn find_columns(rows: [Row]) -> Columns {
  if not has_heading(rows) { return Columns {} }
  names = rows[0].cells
  places = List.filled_by(names.size - 1, i => i + 1)
  requests = places.first_where(i => names_requests(names[i]))
  memory =
    places.filter(i => i != requests).min_by(i => Int(fit_as_memory(names[i]))) else names.size
  Columns {
    memory,
    requests,
    unit: unit_in(names.get(memory) else ""),
    count_kind: if requests is some(i) and is_a_rate(names[i]) { :per_second } else { none },
  }
}

const time_words: List<Text> = ["time", "times", "timestamp", "ts", "date", "datetime"]

const restart_words: List<Text> = [
  "restart", "restarts", "restarted", "start", "started", "deploy", "deploys", "deployed",
  "created", "process", "at", "when", "utc", "unix", "epoch", "seconds", "reason", "note", "notes",
]

// A restart in words, such as "last night", has no digit either, and mustn't pass for a heading.
pub fn is_heading_of_restarts(row: Row) -> Bool {
  claim if result { not row.cells.any(text => has_digit(text)) }

  if row.cells.any(text => has_digit(text)) { return false }
  first = words_of(row.cells[0])
  first.any(word => time_words.has(word))
    or first is [_, .., "at"]
    or words_of(row.cells.join(" ")).all(word => time_words.has(word) or restart_words.has(word))
}

// A server seldom uses more than 50 GB, or less than 20 MB.
pub fn guess_unit(typical: F64) -> Unit {
  if typical >= 2e7 { :bytes } else if typical >= 5e4 { :kilobytes } else { :megabytes }
}
