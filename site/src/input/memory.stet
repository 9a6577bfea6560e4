// Reads the column of memory.
import ./cells { Unit, parse_amount, parse_number }
import ./columns { guess_unit }
import ./problems { Problem, mismatch }
import ./rows { Row }
import ./sheets { Sheet }
import ./tracing { are_all_from, is_named, is_read_or_named }
import ../rules/readings { Megabytes, Reading }
import ../rules/statistics { median }

pub data Memory {
  readings: List<Reading>,
  unit: Unit,
  column_name: Text?,
  problems: List<Problem>,
  // Counts are read in this order, so that one beside a 0 can't take the time of a real reading's.
  rows_with_zeros_last: List<Row>,
}

pub fn read_memory(sheet: Sheet, chosen_unit: Unit?) -> Memory {
  proved require sheet.part == :readings
  claim are_all_from(result.readings, sheet.rows, sheet.columns.memory, result.unit)
  claim every row in sheet.rows { is_read_or_named(row, result.readings, result.problems) }
  claim every i in 1..result.readings.size { result.readings[i - 1].at < result.readings[i].at }
  claim every reading in result.readings { reading.megabytes > 0.0 }

  var problems = List<Problem>()
  unit = chosen_unit else sheet.columns.unit else guess_unit(typical_number(sheet))
  (taken, missed) = set_aside_zeros(sheet, unit, edit problems)
  readings = read_readings(Sheet { ..sheet, rows: taken }, unit, edit problems)
  Memory {
    readings,
    unit,
    column_name: sheet.name_of(sheet.columns.memory),
    problems,
    rows_with_zeros_last: taken + missed,
  }
}

fn typical_number(sheet: Sheet) -> F64 {
  numbers = sheet.rows.filter_map(row => parse_number(row.cell(sheet.columns.memory)))
  median(numbers.filter(number => number > 0.0))
}

// An export may write 0 for a missed reading. Those rows are named and kept apart, so that they
// can't take the time of a real reading.
fn set_aside_zeros(
  sheet: Sheet,
  unit: Unit,
  edit problems: List<Problem>,
) -> (List<Row>, List<Row>) {
  claim result.0 == sheet.rows.filter(row => not is_zero(row.cell(sheet.columns.memory), unit))
  claim every row in sheet.rows { result.0.has(row) or is_named(row, sheet.part, problems) }

  var taken = List<Row>(), missed = List<Row>()
  for row in sheet.rows {
    if is_zero(row.cell(sheet.columns.memory), unit) {
      problems.push(sheet.problem(row, "a size of 0 is taken for a missed reading"))
      missed.push(row)
    } else {
      taken.push(row)
    }
  }

  (taken, missed)
}

fn is_zero(text: Str, unit: Unit) -> Bool {
  parse_megabytes(text, unit) is some(megabytes) and megabytes == 0.0
}

fn read_readings(sheet: Sheet, unit: Unit, edit problems: List<Problem>) -> List<Reading> {
  proved require sheet.part == :readings
  claim are_all_from(result, sheet.rows, sheet.columns.memory, unit)
  claim every row in sheet.rows { is_read_or_named(row, result, problems) }
  claim (old problems).is_prefix_of(problems)
  claim every i in 1..result.size { result[i - 1].at < result[i].at }

  var readings = List<Reading>()
  timed = sheet.in_order_of_time(edit problems)
  for i, (at, row) in timed {
    invariant every done in timed[..i] { is_read_or_named(done.1, readings, problems) }

    size = row.cell(sheet.columns.memory)
    if parse_megabytes(size, unit) is some(megabytes) {
      readings.push(Reading { at, megabytes, line: row.line })
    } else {
      problems.push(sheet.problem(row, mismatch(size, "a memory size")))
    }
  }

  readings
}

pub fn parse_megabytes(text: Str, default_unit: Unit) -> Megabytes? {
  amount = try parse_amount(text)
  Megabytes.of(amount.number * (amount.unit else default_unit).in_megabytes)
}
