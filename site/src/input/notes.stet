// Takes the notes out of the box of restarts. Whatever is left has to be a time or the heading.
import csv
import ./columns { is_heading_of_restarts }
import ./rows { Row, separator_of, split_at, split_rows, with_decimal_points }

const note_names: List<Text> = ["reason", "note", "notes"]
const leniency = csv.Leniency { quotes: :allow_stray, trim_around_quotes: true }

// The rows have no notes left in them. Those are kept by the number of their line.
pub data RestartBox { rows: List<Row>, notes: Map<Int, Text> }

pub fn split_restarts(text: Str) -> RestartBox {
  // No row is lost with its notes, and only a heading makes a note of a cell.
  claim if cut_lines(text) returns cut and rows_before_hashes(cut) returns pasted {
    result.rows.size == pasted.size
      and every i, row in pasted { result.rows[i].line == row.line }
      and (result.rows == pasted or any name in pasted[0].cells { is_note_name(name) })
  }

  lines = cut_lines(text)
  bare = rows_before_hashes(lines)
  heading = heading_with_notes(bare)
  parts = bare.map(row => take_apart(row, lines[row.line - 1], heading))
  RestartBox {
    rows: parts.map(part => part.row),
    notes: Map.of(parts, part => (part.row.line, part.note)),
  }
}

// A line is cut at its first #, and no time is ever read from what follows that.
type Line { whole: Text, before_hash: Text, hash: Hash? = none }
type Hash { after: Text, is_in_quotes: Bool }

fn cut_lines(text: Str) -> List<Line> { text.lines().map(line => cut_at_hash(line)) }

fn cut_at_hash(whole: Str) -> Line {
  (before, some(after)) = whole.cut('#') else return Line { whole, before_hash: whole }
  is_in_quotes = before.bytes.count(byte => byte == '"') % 2 == 1 and after.has('"')
  before_hash: Text = if is_in_quotes { with_closing_quote(before) } else { before }
  Line { whole, before_hash, hash: Hash { after, is_in_quotes } }
}

// A # inside a quoted cell takes the closing quote with it, so that's put back. A row such as
// `"#12",2026-12-08 05:00` is no comment, so enough of it stays to be refused.
fn with_closing_quote(before: Str) -> Text {
  if before.replace("\"", "").is_blank() { `"#"` } else { "{before}\"" }
}

fn rows_before_hashes(lines: [Line]) -> List<Row> {
  split_rows(lines.map(line => line.before_hash).join("\n"))
}

fn heading_with_notes(rows: [Row]) -> Row? {
  heading = try rows.first()
  if heading.separator == ' ' or not heading.cells.any(name => is_note_name(name)) { return none }
  others = Row { ..heading, cells: outside_notes(heading.cells, heading) }
  if is_heading_of_restarts(others) { heading } else { none }
}

fn is_note_name(name: Str) -> Bool { note_names.has(name.lower_ascii()) }

type Parts { row: Row, note: Text = "" }

// Divides a line between its times and its note. `row` has the cells before any #, as they'd be
// split with no heading.
fn take_apart(row: Row, line: Line, heading: Row?) -> Parts {
  claim result.row.line == row.line
  claim if heading is none { result.row == row }

  names = heading else return Parts { row, note: line.note_beside("") }
  if row.line == names.line {
    return Parts { row: Row { ..row, cells: outside_notes(row.cells, names) } }
  }

  if not has_columns(line.whole) { return Parts { row, note: line.note_beside("") } }

  cells = split_under(names, line.before_hash)
  in_columns: Text = if line.hash?.is_in_quotes == true {
    // A quoted note goes on past its #.
    notes_among(split_under(names, line.whole), names)
  } else if has_columns(line.before_hash) {
    notes_among(cells, names)
  } else {
    ""
  }

  times = Row { ..row, cells: times_among(cells, names, line) }
  Parts { row: times, note: line.note_beside(in_columns) }
}

// A line that the page added has none, and nor has one that lists restarts with spaces between.
fn has_columns(text: Str) -> Bool { separator_of(text) != ' ' }

// A note may hold another separator, or begin the line and be empty. So the line is split
// untrimmed, and at the heading's separator.
fn split_under(heading: Row, text: Str) -> List<Text> {
  separator = csv.Separator.of(heading.separator) else panic("a heading has an odd separator")
  split_at(csv.repair(text, separator, leniency), separator)
}

fn times_among(cells: [Text], heading: Row, line: Line) -> List<Text> {
  claim result.size > 0

  // A cell past the heading's end may be the rest of a note. The line stays whole, to be mended.
  last_filled = cells.find_last_where(cell => not cell.is_empty()) else 0
  if last_filled >= heading.cells.size { return [line.whole.trim()] }
  outside_notes(cells.map(cell => with_decimal_points(cell, heading.separator)), heading)
}

// A row that's all notes keeps an empty cell, where its time is missing.
fn outside_notes(cells: [Text], heading: Row) -> List<Text> {
  claim result.size > 0

  var kept = List<Text>()
  for i, cell in cells {
    if not has_notes_at(heading, i) { kept.push(cell) }
  }

  if kept.is_empty() { [""] } else { kept }
}

fn notes_among(cells: [Text], heading: Row) -> Text {
  var notes = List<Text>()
  for i, cell in cells {
    if has_notes_at(heading, i) and not cell.is_empty() { notes.push(cell) }
  }

  notes.join(", ")
}

fn has_notes_at(heading: Row, column: Int) -> Bool {
  is_note_name(heading.cells.get(column) else "")
}

// Joins what's in the columns of notes to what follows the #. A # that comes after the start of a
// note, as in "fix #12", is part of it.
fn Line.note_beside(self, in_columns: Str) -> Text {
  hash = @hash else return in_columns
  if hash.is_in_quotes {
    return if in_columns.has('#') { in_columns } else { hash.after.cut_last('"').0.trim() }
  }

  if in_columns.is_empty() { return hash.after.trim() }
  space = if @before_hash.ends_with(" ") { " " } else { "" }
  "{in_columns}{space}#{hash.after}".trim()
}
