// Lists each run with its restart, its note and its result against the baseline.
import fields
import extra/data_table { column }
import ../rules/outcomes { Compared }
import ../words/blame { remark }
import ../words/format

pub data ResultRow {
  number: Int,
  restart: Int?,
  note: Text,
  outcome: Text,
  remark: Text,
  is_worse: Bool,
  early: F64?,
  late: F64?,
}

pub ResultRow is fields.Fields

// A rounding error mustn't show as a gap with a sign.
fn row_for(compared: Compared) -> ResultRow {
  ResultRow {
    number: compared.run.number,
    restart: compared.run.started_at.map(at => Int(at)),
    note: compared.run.note,
    outcome: compared.outcome.label,
    remark: remark(compared),
    is_worse: compared.outcome.is_worse(),
    early: compared.overlap?.early.round_to(6),
    late: compared.overlap?.late.round_to(6),
  }
}

live columns = [
  column("number", "Run"),
  column("restart", "Restart"),
  column("note", "Note"),
  column("outcome", "Result"),
  column("early", "Early gap", numeric: true),
  column("late", "Late gap", numeric: true),
]

pub view ResultsTable(runs: [Compared]) {
  live table = data_table.table(runs.map(row_for), row => "{row.number}", @columns)

  <data_table.Table table={@table} label="Runs against the baseline">
    view cell(row, field) { <Cell row={row} field={field}/> }
  </data_table.Table>
  if @table.page_count > 1 { <data_table.Footer table={@table}/> }
}

view Cell(row: ResultRow, field: Str) {
  match field {
    "number" => "Run {row.number}"
    "restart" => "{row.restart.map(format.moment) else ""}"
    "note" => if not row.note.is_empty() { <span class="run-note">{row.note}</span> }
    "early" => "{row.early.map(format.change) else ""}"
    "late" => "{row.late.map(format.change) else ""}"
    else => <span class="outcome">
      <span class="status" class.danger={row.is_worse}>{row.outcome}</span>
      if not row.remark.is_empty() { " " <small class="muted">{row.remark}</small> }
    </span>
  }
}
