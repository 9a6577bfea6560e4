// Works out what each column of the readings holds.
import ./cells { Unit, parse_unit }
import ./names { words_of }
import ./rows { Row, has_digit }

// The time is always in the first column.
pub data Columns { memory: Int = 1, requests: Int? = 2, unit: Unit? = none }

const memory_words: List<Text> = ["mem", "heap", "rss", "used"]
const request_words: List<Text> = ["req", "rps", "qps", "hits", "calls", "traffic"]

// Only a first row can be a heading, and only if nothing in it looks like a time.
pub fn has_heading(rows: [Row]) -> Bool {
  first = rows.first() else return false
  not first.cells.any(cell => cell.bytes.first() is some('0'..='9'))
}

const time_words: List<Text> = ["time", "times", "timestamp", "ts", "date", "datetime"]

const restart_words: List<Text> = [
  "restart", "restarts", "restarted", "start", "started", "deploy", "deploys", "deployed",
  "created", "process", "at", "when", "utc", "unix", "epoch", "seconds", "reason", "note", "notes",
]

// A restart in words, such as "last night", has no digit either, and mustn't pass for a heading.
pub fn is_heading_of_restarts(row: Row) -> Bool {
  claim if result { not row.cells.any(text => has_digit(text)) }

  if row.cells.any(text => has_digit(text)) { return false }
  first = words_of(row.cells[0])
  first.any(word => time_words.has(word))
    or first is [_, .., "at"]
    or words_of(row.cells.join(" ")).all(word => time_words.has(word) or restart_words.has(word))
}

pub fn without_heading(rows: [Row]) -> [Row] {
  if has_heading(rows) { rows[1..] } else { rows }
}

// Under a heading, a column only counts as requests if its name says so.
pub fn find_columns(rows: [Row]) -> Columns {
  if not has_heading(rows) { return Columns {} }
  names = rows[0].cells.map(cell => cell.lower_ascii())
  requests = find_named(names, request_words)
  memory = find_named(names, memory_words) else if requests == 1 { 2 } else { 1 }
  unit = if names.get(memory) is some(name) { unit_in(name) } else { none }
  Columns { memory, requests: if requests == memory { none } else { requests }, unit }
}

fn find_named(names: [Text], words: [Text]) -> Int? {
  (try names[1..].find_where(name => words.any(word => name.contains(word)))) + 1
}

// Finds the unit in a name such as heap_used_bytes or "RSS (KiB)".
fn unit_in(name: Str) -> Unit? {
  spaced = name.bytes.map(c => if c is 'a'..='z' { c } else { u8(' ') }).utf8_lossy()
  spaced.words().list().filter(word => word.size > 1).filter_map(word => parse_unit(word)).first()
}

// A server seldom uses more than 50 GB, or less than 20 MB.
pub fn guess_unit(typical: F64) -> Unit {
  if typical >= 2e7 { :bytes } else if typical >= 5e4 { :kilobytes } else { :megabytes }
}
