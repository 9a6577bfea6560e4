// Takes the notes out of the box of restarts. Whatever is left has to be a time or the heading.
import csv
import ./columns { is_heading_of_restarts }
import ./rows { Row, separator_of, split_at, split_cells, split_rows }
import ./zones { Clocks, parse_restart }
import ../rules/readings { Instant }

const note_names: List<Text> = ["reason", "note", "notes"]
const leniency = csv.Leniency { quotes: :allow_stray, trim_around_quotes: true }

pub fn split_restarts(text: Str) -> List<Row> {
  // No row is lost with its notes, and only a heading makes a note of a cell.
  claim if without_hash_notes(text) returns bare and split_rows(bare) returns pasted {
    result.size == pasted.size
      and every i, row in pasted { result[i].line == row.line }
      and (result == pasted or any name in pasted[0].cells { is_note_name(name) })
  }

  rows = split_rows(without_hash_notes(text))
  heading = heading_with_notes(rows) else return rows
  lines = text.lines()
  rows.map(row => Row { ..row, cells: cells_under(heading, row, lines[row.line - 1]) })
}

fn heading_with_notes(rows: [Row]) -> Row? {
  heading = try rows.first()
  if heading.separator == ' ' or not heading.cells.any(name => is_note_name(name)) { return none }
  others = Row { ..heading, cells: outside_notes(heading.cells, heading) }
  if is_heading_of_restarts(others) { heading } else { none }
}

fn is_note_name(name: Str) -> Bool { note_names.has(name.lower_ascii()) }

fn without_hash_notes(text: Str) -> Text { text.lines().map(line => before_hash(line)).join("\n") }

// A # inside a quoted cell takes the closing quote with it, so that's put back.
fn before_hash(line: Str) -> Text {
  (before, some(note)) = line.cut('#') else return line
  if not is_in_quotes(before, note) { return before }

  // A row such as `"#12",2026-12-08 05:00` is no comment, so enough of it stays to be refused.
  if before.replace("\"", "").is_blank() { `"#"` } else { "{before}\"" }
}

fn is_in_quotes(before: Str, after: Str) -> Bool {
  before.bytes.count(byte => byte == '"') % 2 == 1 and after.has('"')
}

// A note may hold another separator, or begin the line and be empty. So the line is split again,
// untrimmed and at the heading's separator.
fn cells_under(heading: Row, row: Row, line: Str) -> List<Text> {
  claim result.size > 0

  if row.line == heading.line { return outside_notes(row.cells, heading) }
  if separator_of(line) == ' ' { return row.cells }

  repaired = csv.repair(before_hash(line), separator_under(heading), leniency)
  cells = split_cells(repaired, heading.separator)

  // A cell past the heading's end may be the rest of a note. The line stays whole, to be mended.
  last_filled = cells.find_last_where(cell => not cell.is_empty()) else 0
  if last_filled >= heading.cells.size { return [line.trim()] }
  outside_notes(cells, heading)
}

fn separator_under(heading: Row) -> csv.Separator {
  csv.Separator.of(heading.separator) else panic("a heading has an odd separator")
}

// A row that's all notes keeps an empty cell, where its time is missing.
fn outside_notes(cells: [Text], heading: Row) -> List<Text> {
  claim result.size > 0

  var kept = List<Text>()
  for i, cell in cells {
    if not is_note_name(heading.cells.get(i) else "") { kept.push(cell) }
  }

  if kept.is_empty() { [""] } else { kept }
}

// Gives each restart the first note that's beside it. `rows` are what `split_restarts` made of the
// text, so a time in a note is never looked at.
pub fn read_notes(text: Str, rows: [Row], clocks: Clocks) -> Map<Instant, Text> {
  var notes = Map<Instant, Text>()
  (lines, first) = (text.lines(), rows.first() else return notes)
  heading = heading_with_notes(split_rows(before_hash(lines[first.line - 1])))
  for row in rows {
    note = note_on(lines[row.line - 1], heading)
    if note.is_empty() { continue }
    for at in row.cells.filter_map(cell => parse_restart(cell, clocks)) {
      if not notes.has(at) { notes[at] = note }
    }
  }

  notes
}

// A # that comes inside a column of notes, as in "fix #12", is part of the note.
fn note_on(line: Str, heading: Row?) -> Text {
  (before, some(after)) = line.cut('#') else return in_note_columns(line, heading)
  if is_in_quotes(before, after) {
    whole = in_note_columns(line, heading)
    return if whole.has('#') { whole } else { after.cut_last('"').0.trim() }
  }

  start = in_note_columns(before, heading)
  space = if before.ends_with(" ") { " " } else { "" }
  if start.is_empty() { after.trim() } else { "{start}{space}#{after}".trim() }
}

fn in_note_columns(line: Str, heading: Row?) -> Text {
  names = heading else return ""
  if separator_of(line) == ' ' { return "" }
  separator = separator_under(names)
  var notes = List<Text>()
  for i, cell in split_at(csv.repair(line, separator, leniency), separator) {
    if is_note_name(names.cells.get(i) else "") and not cell.is_empty() { notes.push(cell) }
  }

  notes.join(", ")
}
