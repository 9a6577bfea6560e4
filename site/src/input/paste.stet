// Turns the three boxes of pasted text into a recording.
import json { Json }
import ./cells { Unit }
import ./columns { find_columns, without_heading }
import ./counts { Counts, counts_beside_readings, counts_in_own_box }
import ./memory { Memory, read_memory }
import ./notes { split_restarts }
import ./problems { Problem, first_of_each_line }
import ./restarts { read_notes, read_restarts }
import ./rows { split_table }
import ./sheets { Sheet }
import ./tracing {
  are_all_from, are_all_pasted, has_every_time, is_read_or_named, names_bad_restarts,
  names_no_line_twice,
}
import ./zones { clocks_in, utc }
import ../rules/runs { Recording }
import ../rules/traffic { CountKind }

// The unit and the kind of count are guessed where they are none.
pub data Paste {
  readings: Text = "",
  requests: Text = "",
  restarts: Text = "",
  unit: Unit? = none,
  count_kind: CountKind? = none,
  restart_zone: Text = utc,
}

pub Paste is Json

pub data Parsed {
  recording: Recording,
  unit: Unit,
  count_kind: CountKind,
  problems: List<Problem>,
  // These name the columns that were read under a heading.
  memory_column: Text?,
  requests_column: Text?,
}

// A bad reading can be skipped. A bad restart can't, since a trend would then be fitted across it.
pub fn Parsed.can_be_inspected(self) -> Bool {
  @recording.readings.size >= 2 and not @problems.any(problem => problem.part == :restarts)
}

pub fn parse(paste: Paste) -> Parsed {
  claim if split_table(paste.readings) returns pasted and find_columns(pasted) returns found {
    are_all_from(result.recording.readings, without_heading(pasted), found.memory, result.unit)
      and every row in without_heading(pasted) {
        is_read_or_named(row, result.recording.readings, result.problems)
      }
  }

  claim every i in 1..result.recording.readings.size {
    result.recording.readings[i - 1].at < result.recording.readings[i].at
  }

  claim every reading in result.recording.readings { reading.megabytes > 0.0 }

  claim if split_restarts(paste.restarts) returns pasted
      and clocks_in(paste.restart_zone) returns chosen {
    names_bad_restarts(result.problems, pasted.rows, chosen)
      and are_all_pasted(result.recording.restarts, pasted.rows, chosen)
      and every row in pasted.rows { has_every_time(result.recording.restarts, row.cells, chosen) }
  }

  claim names_no_line_twice(result.problems)

  // The zone isn't passed to what reads the readings and the counts.
  claim read_sheets(paste.readings, paste.requests, paste.unit, paste.count_kind) is (sizes, served)
    and identical(result.recording.readings, sizes.readings)
    and identical(result.recording.totals, served.totals)

  (memory, counts) = read_sheets(paste.readings, paste.requests, paste.unit, paste.count_kind)
  (restart_box, clocks) = (split_restarts(paste.restarts), clocks_in(paste.restart_zone))
  restarts = read_restarts(restart_box.rows, clocks)
  Parsed {
    recording: Recording {
      readings: memory.readings,
      totals: counts.totals,
      restarts: restarts.times,
      notes: read_notes(restart_box, clocks),
    },
    unit: memory.unit,
    count_kind: counts.kind,
    problems: first_of_each_line(memory.problems + counts.problems + restarts.problems),
    memory_column: memory.column_name,
    requests_column: counts.column_name,
  }
}

// Counts in their own box replace any that are beside the readings.
fn read_sheets(readings: Str, requests: Str, unit: Unit?, kind: CountKind?) -> (Memory, Counts) {
  rows = split_table(readings)
  sheet = Sheet(:readings, rows)
  memory = read_memory(sheet, unit)
  counts = if requests.is_blank() {
    counts_beside_readings(Sheet { ..sheet, rows: memory.rows_with_zeros_last }, kind)
  } else {
    counts_in_own_box(requests, kind)
  }

  (memory, counts)
}

// This is the topmost line that's read as a reading. It's asked for at each key press, and is
// nearly always near the top, so the top is tried first.
pub fn first_reading_line(readings: Str) -> Text? {
  lines = readings.lines()
  for count in [20, lines.size] {
    // In the smallest unit, no size is too large to be read.
    top = parse(Paste { readings: lines.first_items(count).join("\n"), unit: :bytes })
    number = top.recording.readings.map(reading => reading.line).min() else continue
    return Text(lines[number - 1].trim())
  }

  none
}
