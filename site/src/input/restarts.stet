// Reads the times in the box of restarts, once notes.stet has taken the notes out.
import ./columns { is_heading_of_restarts }
import ./notes { RestartBox }
import ./problems { Problem, mismatch }
import ./rows { Row }
import ./tracing { are_all_pasted, has_a_bad_time, has_every_time, is_named, names_bad_restarts }
import ./zones { Clocks, parse_restart, trouble_with_zone }
import ../rules/readings { Instant }

// The example has an offset, so that a zone isn't just turned into a note.
const advice = "Write a time like 2026-12-03 14:21+01:00, and put # before a note"

pub data Restarts { times: List<Instant>, problems: List<Problem> }

// A line may have several restarts. The rows have no notes, so any other word may change a time.
pub fn read_restarts(rows: [Row], clocks: Clocks) -> Restarts {
  claim are_all_pasted(result.times, rows, clocks)
  claim every row in rows { has_every_time(result.times, row.cells, clocks) }
  claim names_bad_restarts(result.problems, rows, clocks)

  var times = List<Instant>(), problems = List<Problem>()
  for i, row in rows {
    is_heading = i == 0 and is_heading_of_restarts(row)
    for column, text in row.cells {
      invariant has_every_time(times, row.cells[..column], clocks)
      invariant if has_a_bad_time(row.cells[..column], clocks) and not is_heading {
        is_named(row, :restarts, problems)
      }

      if parse_restart(text, clocks) is some(at) {
        times.push(at)
      } else if not is_heading and (column == 0 or not text.is_empty()) {
        message = trouble_with_zone(text, clocks) else "{mismatch(text, "a time")}. {advice}"
        problems.push(Problem { part: :restarts, line: row.line, message })
      }
    }
  }

  Restarts { times, problems }
}

// Gives each restart the first note that's beside it.
pub fn read_notes(restart_box: RestartBox, clocks: Clocks) -> Map<Instant, Text> {
  var notes = Map<Instant, Text>()
  for row in restart_box.rows {
    note = restart_box.notes.get(row.line) else panic("a row has lost its note")
    if note.is_empty() { continue }
    for at in row.cells.filter_map(cell => parse_restart(cell, clocks)) {
      if not notes.has(at) { notes[at] = note }
    }
  }

  notes
}
