// What it means for a recording to come from the pasted rows. Only claims use these.
import ./cells { Unit, parse_time }
import ./memory { parse_megabytes }
import ./problems { Part, Problem }
import ./rows { Row, has_digit }
import ./zones { Clocks, parse_restart }
import ../rules/readings { Instant, Reading }

pub spec fn is_read_from(reading: Reading, row: Row, column: Int, unit: Unit) -> Bool {
  reading.line == row.line
    and parse_time(row.cells[0]) == reading.at
    and identical(parse_megabytes(row.cells.get(column) else "", unit), some(reading.megabytes))
}

pub spec fn are_all_from(readings: [Reading], rows: [Row], column: Int, unit: Unit) -> Bool {
  every reading in readings {
    any row in rows { is_read_from(reading, row, column, unit) }
  }
}

pub spec fn is_named(row: Row, part: Part, problems: [Problem]) -> Bool {
  any problem in problems { problem.part == part and problem.line == row.line }
}

pub spec fn names_no_line_twice(problems: [Problem]) -> Bool {
  every i, later in problems {
    every earlier in problems[..i] { earlier.part != later.part or earlier.line != later.line }
  }
}

pub spec fn is_read_or_named(row: Row, readings: [Reading], problems: [Problem]) -> Bool {
  is_named(row, :readings, problems) or any reading in readings { reading.line == row.line }
}

pub spec fn has_every_time(restarts: [Instant], cells: [Text], clocks: Clocks) -> Bool {
  every text in cells {
    if parse_restart(text, clocks) is some(at) { restarts.has(at) }
  }
}

pub spec fn are_all_pasted(restarts: [Instant], rows: [Row], clocks: Clocks) -> Bool {
  every at in restarts {
    any row in rows {
      any text in row.cells { parse_restart(text, clocks) == at }
    }
  }
}

// The first cell has to be a time, and so does any other that isn't empty.
pub spec fn has_a_bad_time(cells: [Text], clocks: Clocks) -> Bool {
  any column, text in cells {
    parse_restart(text, clocks) is none and (column == 0 or not text.is_empty())
  }
}

// Only a first row that has no digit is let off, as a heading.
pub spec fn names_bad_restarts(problems: [Problem], rows: [Row], clocks: Clocks) -> Bool {
  every i, row in rows {
    if has_a_bad_time(row.cells, clocks) and (i > 0 or row.cells.any(text => has_digit(text))) {
      is_named(row, :restarts, problems)
    }
  }
}
