// Turns the three boxes of pasted text into a recording.
import json { Json }
import ./cells { Unit, parse_amount, parse_number, parse_time }
import ./columns {
  find_columns, find_counts, guess_unit, has_a_cut_number, heading_of, is_heading_of_restarts,
  name_of_column, without_heading,
}
import ./notes { RestartBox, split_restarts }
import ./qualifiers { goes_on_into }
import ./rows { Row, split_table }
import ./tracing {
  are_all_from, are_all_pasted, has_a_bad_time, has_every_time, is_named, is_read_or_named,
  names_bad_restarts, names_no_line_twice,
}
import ./zones { Clocks, clocks_in, parse_restart, trouble_with_zone, utc }
import ../rules/readings { Instant, Megabytes, Reading }
import ../rules/runs { Recording }
import ../rules/statistics { median }
import ../rules/traffic { Count, CountKind, Requests, guess_kind, running_totals }

// The unit and the kind of count are guessed where they are none.
pub data Paste {
  readings: Text = "",
  requests: Text = "",
  restarts: Text = "",
  unit: Unit? = none,
  count_kind: CountKind? = none,
  restart_zone: Text = utc,
}

pub Paste is Json

pub type Part = readings | requests | restarts
pub data Problem { part: Part, line: Int, message: Text }

pub data Parsed {
  recording: Recording = Recording {},
  unit: Unit = :megabytes,
  count_kind: CountKind = :per_row,
  problems: List<Problem> = [],
  // These name the columns that were read under a heading.
  memory_column: Text? = none,
  requests_column: Text? = none,
}

// A bad reading can be skipped. A bad restart can't, since a trend would then be fitted across it.
pub fn Parsed.can_be_inspected(self) -> Bool {
  @recording.readings.size >= 2 and not @problems.any(problem => problem.part == :restarts)
}

pub fn parse(paste: Paste) -> Parsed {
  claim if split_table(paste.readings) returns pasted and find_columns(pasted) returns found {
    are_all_from(result.recording.readings, without_heading(pasted), found.memory, result.unit)
      and every row in without_heading(pasted) {
        is_read_or_named(row, result.recording.readings, result.problems)
      }
  }

  claim every i in 1..result.recording.readings.size {
    result.recording.readings[i - 1].at < result.recording.readings[i].at
  }

  claim every reading in result.recording.readings { reading.megabytes > 0.0 }

  claim if split_restarts(paste.restarts) returns pasted
      and clocks_in(paste.restart_zone) returns chosen {
    names_bad_restarts(result.problems, pasted.rows, chosen)
      and are_all_pasted(result.recording.restarts, pasted.rows, chosen)
      and every row in pasted.rows { has_every_time(result.recording.restarts, row.cells, chosen) }
  }

  claim names_no_line_twice(result.problems)

  var parsed = read_tables(paste.readings, paste.requests, paste.unit, paste.count_kind)

  // The zone comes in last, so nothing that's read above can depend on it.
  (restart_box, clocks) = (split_restarts(paste.restarts), clocks_in(paste.restart_zone))
  parsed.read_restarts(restart_box.rows, clocks)
  parsed.recording.notes = read_notes(restart_box, clocks)
  parsed.problems = first_of_each_line(parsed.problems.sorted_by(problem => problem.line))
  parsed
}

// Reads the boxes of readings and counts.
fn read_tables(readings: Str, requests: Str, unit: Unit?, count_kind: CountKind?) -> Parsed {
  claim if split_table(readings) returns pasted and find_columns(pasted) returns found {
    are_all_from(result.recording.readings, without_heading(pasted), found.memory, result.unit)
      and every row in without_heading(pasted) {
        is_read_or_named(row, result.recording.readings, result.problems)
      }
  }

  claim every i in 1..result.recording.readings.size {
    result.recording.readings[i - 1].at < result.recording.readings[i].at
  }

  claim every reading in result.recording.readings { reading.megabytes > 0.0 }

  claim result.recording.restarts.is_empty()

  var parsed = Parsed {}
  all_rows = split_table(readings)
  (columns, rows) = (find_columns(all_rows), without_heading(all_rows))
  parsed.unit = unit else columns.unit else guess_unit(typical_number(rows, columns.memory))
  (taken, missed) = parsed.set_aside_zeros(rows, columns.memory)
  parsed.read_readings(taken, columns.memory, heading_of(all_rows))
  prove every row in rows {
    is_read_or_named(row, parsed.recording.readings, parsed.problems)
  }

  parsed.memory_column = heading_of(all_rows).map(names => name_of_column(names, columns.memory))

  var counts = List<Count>(), named_kind = columns.count_kind
  if not requests.is_blank() {
    own_rows = split_table(requests)
    (column, kind) = find_counts(own_rows)
    counts = parsed.read_counts(:requests, without_heading(own_rows), column, heading_of(own_rows))
    named_kind = kind
  } else if columns.requests is some(column) {
    counted = (taken + missed).filter(
      row => cell(row, column) != "" and parse_time(row.cells[0]) is not none
    )
    counts = parsed.read_counts(:readings, counted, column, heading_of(all_rows))
  }

  parsed.count_kind = count_kind else named_kind else guess_kind(counts)
  parsed.recording.totals = running_totals(counts, parsed.count_kind)

  parsed
}

// This is the topmost line that's read as a reading. It's asked for at each key press, and is
// nearly always near the top, so the top is tried first.
pub fn first_reading_line(readings: Str) -> Text? {
  lines = readings.lines()
  for count in [20, lines.size] {
    // In the smallest unit, no size is too large to be read.
    top = parse(Paste { readings: lines.first_items(count).join("\n"), unit: :bytes })
    number = top.recording.readings.map(reading => reading.line).min() else continue
    return Text(lines[number - 1].trim())
  }

  none
}

fn first_of_each_line(problems: [Problem]) -> List<Problem> {
  claim names_no_line_twice(result)
  claim every problem in problems {
    any first in result { first.part == problem.part and first.line == problem.line }
  }

  var firsts = Map<(Part, Int), Problem>()
  for problem in problems {
    invariant every place, first in firsts { place == (first.part, first.line) }

    if not firsts.has((problem.part, problem.line)) {
      firsts[(problem.part, problem.line)] = problem
    }
  }

  firsts.values()
}

fn cell(row: Row, column: Int) -> Str { row.cells.get(column) else "" }

fn typical_number(rows: [Row], column: Int) -> F64 {
  median(rows.filter_map(row => parse_number(cell(row, column))).filter(number => number > 0.0))
}

// An export may write 0 for a missed reading. Those rows are named and given last, so that they
// can't take the time of a real reading, or of its count.
fn Parsed.set_aside_zeros(edit self, rows: [Row], column: Int) -> (List<Row>, List<Row>) {
  claim result.0 == rows.filter(row => not is_zero(cell(row, column), @unit))
  claim every row in rows { result.0.has(row) or is_named(row, :readings, @problems) }

  var taken = List<Row>(), missed = List<Row>()
  for row in rows {
    if is_zero(cell(row, column), @unit) {
      message = "a size of 0 is taken for a missed reading"
      @problems.push(Problem { part: :readings, line: row.line, message })
      missed.push(row)
    } else {
      taken.push(row)
    }
  }

  (taken, missed)
}

fn is_zero(text: Str, unit: Unit) -> Bool {
  parse_megabytes(text, unit) is some(megabytes) and megabytes == 0.0
}

fn Parsed.read_readings(edit self, rows: [Row], column: Int, heading: Row?) {
  proved require @recording.readings.is_empty()
  claim are_all_from(@recording.readings, rows, column, @unit) and @unit == old @unit
  claim every row in rows { is_read_or_named(row, @recording.readings, @problems) }
  claim (old @problems).is_prefix_of(@problems)
  claim every i in 1..@recording.readings.size {
    @recording.readings[i - 1].at < @recording.readings[i].at
  }

  timed = @in_order_of_time(:readings, rows, heading)
  for i, (at, row) in timed {
    invariant every done in timed[..i] { is_read_or_named(done.1, @recording.readings, @problems) }

    if parse_megabytes(cell(row, column), @unit) is some(megabytes) {
      @recording.readings.push(Reading { at, megabytes, line: row.line })
    } else {
      @complain(:readings, row, column, "a memory size")
    }
  }
}

pub fn parse_megabytes(text: Str, default_unit: Unit) -> Megabytes? {
  amount = try parse_amount(text)
  Megabytes.of(amount.number * (amount.unit else default_unit).in_megabytes)
}

fn Parsed.read_counts(
  edit self,
  part: Part,
  rows: [Row],
  column: Int,
  heading: Row?,
) -> List<Count> {
  claim (old @problems).is_prefix_of(@problems)

  @requests_column = heading.map(names => name_of_column(names, column))
  var counts = List<Count>()
  for (at, row) in @in_order_of_time(part, rows, heading) {
    if parse_number(cell(row, column)) is some(number) and Requests.of(number) is some(requests) {
      counts.push(Count { at, requests })
    } else {
      @complain(part, row, column, "a request count")
    }
  }

  counts
}

// A line may have several restarts. The rows have no notes, so any other word may change a time.
fn Parsed.read_restarts(edit self, rows: [Row], clocks: Clocks) {
  proved require @recording.restarts.is_empty()
  claim are_all_pasted(@recording.restarts, rows, clocks)
  claim every row in rows { has_every_time(@recording.restarts, row.cells, clocks) }
  claim names_bad_restarts(@problems, rows, clocks)
  claim (old @problems).is_prefix_of(@problems)

  for i, row in rows {
    is_heading = i == 0 and is_heading_of_restarts(row)
    for column, text in row.cells {
      invariant has_every_time(@recording.restarts, row.cells[..column], clocks)
      invariant if has_a_bad_time(row.cells[..column], clocks) and not is_heading {
        is_named(row, :restarts, @problems)
      }

      if parse_restart(text, clocks) is some(at) {
        @recording.restarts.push(at)
      } else if not is_heading and (column == 0 or not text.is_empty()) {
        message =
          trouble_with_zone(text, clocks) else "{mismatch(text, "a time")}. {restart_advice}"
        @problems.push(Problem { part: :restarts, line: row.line, message })
      }
    }
  }
}

// Gives each restart the first note that's beside it.
fn read_notes(restart_box: RestartBox, clocks: Clocks) -> Map<Instant, Text> {
  var notes = Map<Instant, Text>()
  for row in restart_box.rows {
    note = restart_box.notes.get(row.line) else panic("a row has lost its note")
    if note.is_empty() { continue }
    for at in row.cells.filter_map(cell => parse_restart(cell, clocks)) {
      if not notes.has(at) { notes[at] = note }
    }
  }

  notes
}

// Where several rows have the same time, the first is kept.
fn Parsed.in_order_of_time(
  edit self,
  part: Part,
  rows: [Row],
  heading: Row?,
) -> List<(Instant, Row)> {
  claim every timed in result {
    rows.has(timed.1) and parse_time(timed.1.cells[0]) == timed.0
  }

  claim every row in rows {
    is_named(row, part, @problems) or any timed in result { timed.1 == row }
  }

  claim every i in 1..result.size { result[i - 1].0 < result[i].0 }
  claim (old @problems).is_prefix_of(@problems)

  var timed = Map<Instant, Row>()
  for i, row in rows {
    invariant every time, kept in timed { rows.has(kept) and parse_time(kept.cells[0]) == time }
    invariant every done in rows[..i] {
      is_named(done, part, @problems)
        or (parse_time(done.cells[0]) is some(time) and timed.get(time) == done)
    }

    at = parse_time(row.cells[0]) else {
      @complain(part, row, 0, "a time")
      continue
    }

    if goes_on_into(row.cells[0], cell(row, 1)) {
      @problems.push(Problem { part, line: row.line, message: split_time(cell(row, 1)) })
    } else if heading is some(names) and has_a_cut_number(row, names) {
      message = "its numbers don't line up with the heading"
      @problems.push(Problem { part, line: row.line, message })
    } else if timed.get(at) is some(first) {
      message = "it repeats the time of line {first.line}"
      @problems.push(Problem { part, line: row.line, message })
    } else {
      timed[at] = row
    }
  }

  timed.map((at, row) => (at, row)).sorted_by(((at, _)) => at)
}

fn Parsed.complain(edit self, part: Part, row: Row, column: Int, wanted: Str) {
  @problems.push(Problem { part, line: row.line, message: mismatch(cell(row, column), wanted) })
}

fn mismatch(found: Str, wanted: Str) -> Text {
  if found == "" { "{wanted} is missing" } else { "“{found.first_bytes(40)}” isn't {wanted}" }
}

// The example has an offset, so that a zone isn't just turned into a note.
const restart_advice = "Write a time like 2026-12-03 14:21+01:00, and put # before a note"

fn split_time(rest: Str) -> Text {
  "“{rest.first_bytes(40)}” may be part of the time, so write that like 2026-12-03 14:21+01:00"
}
