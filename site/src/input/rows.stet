// Splits pasted text into cells, whether it came from a CSV file, a spreadsheet or a terminal.
import csv
import ./cells { parse_unit }

pub data Row { line: Int, cells: List<Text>, separator: u8 } where cells.size > 0

pub fn Row.cell(self, column: Int) -> Str { @cells.get(column) else "" }

// Blank lines, and lines that begin with #, are left out.
pub fn split_rows(text: Str) -> List<Row> {
  spec lines = (text.strip_prefix("\u{feff}") else text).lines()
  claim every row in result {
    1 <= row.line <= lines.size and has_cells_of(row, lines[row.line - 1])
  }

  claim every at, pasted in lines {
    is_left_out(pasted) or any row in result { row.line == at + 1 }
  }

  var rows = List<Row>()
  for i, untrimmed in (text.strip_prefix("\u{feff}") else text).lines() {
    line = untrimmed.trim()
    if line.starts_with("#") { continue }
    separator = separator_of(line)
    cells = split_cells(line, separator)
    if cells.size > 0 { rows.push(Row { line: i + 1, cells, separator }) }
  }

  rows
}

// A spreadsheet may begin a table of readings or counts with a line such as "sep=,". It's a
// comment.
pub fn split_table(text: Str) -> List<Row> {
  claim if split_rows(text) returns pasted {
    result
      == if pasted.first() is some(first) and names_a_separator(first) {
        pasted[1..]
      } else {
        pasted
      }
  }

  var rows = split_rows(text)
  if rows.first() is some(first) and names_a_separator(first) { rows.remove(0) }
  rows
}

// The separator is only left in a cell if the line is quoted.
fn names_a_separator(row: Row) -> Bool {
  row.cells.join("").lower_ascii() is "sep=" | "sep=," | "sep=;"
}

spec fn has_cells_of(row: Row, line: Str) -> Bool {
  row.cells == split_cells(line.trim(), separator_of(line.trim()))
}

spec fn is_left_out(line: Str) -> Bool {
  line.trim().starts_with("#") or split_cells(line.trim(), separator_of(line.trim())).is_empty()
}

pub fn separator_of(line: Str) -> u8 { "\t;,".bytes.first_where(byte => line.has(byte)) else ' ' }

fn split_cells(line: Str, separator: u8) -> List<Text> {
  match separator {
    '\t' => split_at(line, '\t')
    ';' => split_at(with_decimal_points(line, ';'), ';')
    ',' => split_at(line, ',')
    else => split_at_spaces(line.replace("\"", ""))
  }
}

// Spreadsheets separate by semicolons where the comma is the decimal mark.
pub fn with_decimal_points(text: Str, separator: u8) -> Text {
  if separator == ';' { text.replace(",", ".") } else { text }
}

// A line with broken quotes stays whole, and is then reported as having no time.
pub fn split_at(line: Str, separator: csv.Separator) -> List<Text> {
  rows = csv.rows(line, separator) catch _ { return [line] }
  rows.flat_map(cells => cells.map(cell => Text(cell.trim())))
}

fn split_at_spaces(line: Str) -> List<Text> {
  var cells = List<Text>()
  for word in line.words() {
    if continues_last(cells, word) { cells[cells.size - 1] += " {word}" } else { cells.push(word) }
  }

  cells
}

// A heading's first name may be "date time", and any name may have a unit in brackets.
fn continues_last(cells: [Text], word: Str) -> Bool {
  last = cells.last() else return false
  if has_digit(cells[0]) { return has_digit(last) and continues_value(word) }
  word[0] is '(' | '[' or (cells.size == 1 and word.lower_ascii() == "time")
}

// A time of day, an offset, a zone and a unit all belong with the word before. Keeping a zone such
// as PST with its time gets that time refused, where dropping it would shift the time unnoticed.
fn continues_value(word: Str) -> Bool {
  is_clock_time = word.find(':') is some(1..=3)
  is_offset = word.size is 3 | 5 and word[0] is '+' | '-'
  is_abbreviation = word.size <= 4 and word.bytes.all(c => c is 'A'..='Z' | 'i' | 'k')
  is_unit = parse_unit(word.lower_ascii()) is not none
  is_clock_time or is_offset or is_abbreviation or is_unit or word == "am" or word == "pm"
}

pub fn has_digit(cell: Str) -> Bool { cell.bytes.any(c => c.is_digit()) }
