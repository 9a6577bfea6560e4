// A box of readings or of counts, which has a time in its first column.
import ./cells { parse_time }
import ./columns {
  Columns, find_columns, has_a_cut_number, heading_of, name_of_column, without_heading,
}
import ./problems { Part, Problem, mismatch }
import ./qualifiers { goes_on_into }
import ./rows { Row }
import ./tracing { is_named }
import ../rules/readings { Instant }

// `rows` are those under the heading.
pub data Sheet { part: Part, heading: Row?, columns: Columns, rows: [Row] }

pub fn Sheet.new(part: Part, rows: [Row]) -> Sheet {
  Sheet {
    part,
    heading: heading_of(rows),
    columns: find_columns(rows),
    rows: without_heading(rows),
  }
}

pub fn Sheet.name_of(self, column: Int) -> Text? {
  @heading.map(names => name_of_column(names, column))
}

pub fn Sheet.problem(self, row: Row, message: Str) -> Problem {
  Problem { part: @part, line: row.line, message }
}

// Where several rows have the same time, the first is kept.
pub fn Sheet.in_order_of_time(self, edit problems: List<Problem>) -> List<(Instant, Row)> {
  claim every timed in result {
    @rows.has(timed.1) and parse_time(timed.1.cells[0]) == timed.0
  }

  claim every row in @rows {
    is_named(row, @part, problems) or any timed in result { timed.1 == row }
  }

  claim every i in 1..result.size { result[i - 1].0 < result[i].0 }
  claim (old problems).is_prefix_of(problems)

  var timed = Map<Instant, Row>()
  for i, row in @rows {
    invariant every time, kept in timed { @rows.has(kept) and parse_time(kept.cells[0]) == time }
    invariant every done in @rows[..i] {
      is_named(done, @part, problems)
        or (parse_time(done.cells[0]) is some(time) and timed.get(time) == done)
    }

    at = parse_time(row.cells[0]) else {
      problems.push(@problem(row, mismatch(row.cell(0), "a time")))
      continue
    }

    if goes_on_into(row.cells[0], row.cell(1)) {
      problems.push(@problem(row, split_time(row.cell(1))))
    } else if @heading is some(names) and has_a_cut_number(row, names) {
      problems.push(@problem(row, "its numbers don't line up with the heading"))
    } else if timed.get(at) is some(first) {
      problems.push(@problem(row, "it repeats the time of line {first.line}"))
    } else {
      timed[at] = row
    }
  }

  timed.map((at, row) => (at, row)).sorted_by(((at, _)) => at)
}

fn split_time(rest: Str) -> Text {
  "“{rest.first_bytes(40)}” may be part of the time, so write that like 2026-12-03 14:21+01:00"
}
