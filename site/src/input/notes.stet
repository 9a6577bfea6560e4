// Takes the notes out of the box of restarts. Whatever is left has to be a time or the heading.
import csv
import ./columns { is_heading_of_restarts }
import ./rows { Row, separator_of, split_cells, split_rows }

const note_names: List<Text> = ["reason", "note", "notes"]

pub fn split_restarts(text: Str) -> List<Row> {
  // No row is lost with its notes, and only a heading makes a note of a cell.
  claim if without_hash_notes(text) returns bare and split_rows(bare) returns pasted {
    result.size == pasted.size
      and every i, row in pasted { result[i].line == row.line }
      and (result == pasted or any name in pasted[0].cells { is_note_name(name) })
  }

  rows = split_rows(without_hash_notes(text))
  heading = rows.first() else return rows
  if heading.separator == ' ' or not heading.cells.any(name => is_note_name(name)) { return rows }
  if not is_heading_of_restarts(Row { ..heading, cells: outside_notes(heading.cells, heading) }) {
    return rows
  }

  lines = text.lines()
  rows.map(row => Row { ..row, cells: cells_under(heading, row, lines[row.line - 1]) })
}

fn is_note_name(name: Str) -> Bool { note_names.has(name.lower_ascii()) }

fn without_hash_notes(text: Str) -> Text { text.lines().map(line => before_hash(line)).join("\n") }

// A # inside a quoted cell takes the closing quote with it, so that's put back.
fn before_hash(line: Str) -> Text {
  (before, some(note)) = line.cut('#') else return line
  is_in_quotes = before.bytes.count(byte => byte == '"') % 2 == 1 and note.has('"')
  if not is_in_quotes { return before }

  // A row such as `"#12",2026-12-08 05:00` is no comment, so enough of it stays to be refused.
  if before.replace("\"", "").is_blank() { `"#"` } else { "{before}\"" }
}

// A note may hold another separator, or begin the line and be empty. So the line is split again,
// untrimmed and at the heading's separator.
fn cells_under(heading: Row, row: Row, line: Str) -> List<Text> {
  claim result.size > 0

  if row.line == heading.line { return outside_notes(row.cells, heading) }
  if separator_of(line) == ' ' { return row.cells }

  separator = csv.Separator.of(heading.separator) else panic("a heading has an odd separator")
  leniency = csv.Leniency { quotes: :allow_stray, trim_around_quotes: true }
  cells = split_cells(csv.repair(before_hash(line), separator, leniency), heading.separator)

  // A cell past the heading's end may be the rest of a note. The line stays whole, to be mended.
  last_filled = cells.find_last_where(cell => not cell.is_empty()) else 0
  if last_filled >= heading.cells.size { return [line.trim()] }
  outside_notes(cells, heading)
}

// A row that's all notes keeps an empty cell, where its time is missing.
fn outside_notes(cells: [Text], heading: Row) -> List<Text> {
  claim result.size > 0

  var kept = List<Text>()
  for i, cell in cells {
    if not is_note_name(heading.cells.get(i) else "") { kept.push(cell) }
  }

  if kept.is_empty() { [""] } else { kept }
}
