// Reads the request counts, from beside the readings or from a box of their own.
import ./cells { parse_number, parse_time }
import ./problems { Problem, mismatch }
import ./rows { split_table }
import ./sheets { Sheet }
import ../rules/traffic { Count, CountKind, Requests, Total, guess_kind, running_totals }

pub data Counts {
  totals: List<Total> = [],
  kind: CountKind,
  column_name: Text? = none,
  problems: List<Problem> = [],
}

// A reading needn't have a count, and one with a bad time has been named already.
pub fn counts_beside_readings(sheet: Sheet, chosen_kind: CountKind?) -> Counts {
  column = sheet.columns.requests else return Counts { kind: chosen_kind else :per_row }
  counted =
    sheet.rows.filter(row => row.cell(column) != "" and parse_time(row.cells[0]) is not none)
  read_counts(Sheet { ..sheet, rows: counted }, column, chosen_kind)
}

// The counts are in the second column, unless a heading names another.
pub fn counts_in_own_box(text: Str, chosen_kind: CountKind?) -> Counts {
  rows = split_table(text)
  sheet = Sheet(:requests, rows)
  column = if sheet.heading is not none and sheet.columns.requests is some(named) {
    named
  } else {
    1
  }

  read_counts(sheet, column, chosen_kind)
}

fn read_counts(sheet: Sheet, column: Int, chosen_kind: CountKind?) -> Counts {
  var counts = List<Count>(), problems = List<Problem>()
  for (at, row) in sheet.in_order_of_time(edit problems) {
    if parse_number(row.cell(column)) is some(number) and Requests.of(number) is some(requests) {
      counts.push(Count { at, requests })
    } else {
      problems.push(sheet.problem(row, mismatch(row.cell(column), "a request count")))
    }
  }

  kind = chosen_kind else sheet.columns.count_kind else guess_kind(counts)
  Counts {
    totals: running_totals(counts, kind),
    kind,
    column_name: sheet.name_of(column),
    problems,
  }
}
