// Lists each whole run with its floor, which shows at a glance which deploy brought a leak.
import fields
import extra/data_table { column }
import ./verdict { Unsure }
import ../rules/findings { Finding }
import ../state/cursors
import ../state/source
import ../words/cautions { is_unsure }
import ../words/format
import ../words/summary

pub data RunRow {
  number: Int,
  start: Int,
  length: Int,
  troughs: Int,
  verdict: Text,
  is_leaking: Bool,
  is_unsure: Bool,
  slope: F64?,
  warm_up: F64,
  jumps: F64,
}

pub RunRow is fields.Fields

fn row_for(finding: Finding) -> RunRow {
  growth = finding.growth()
  RunRow {
    number: finding.run_number,
    start: finding.stretch.from,
    length: finding.stretch.length(),
    troughs: finding.troughs.size,
    verdict: summary.headline(finding),
    is_leaking: finding.verdict == :rising,
    is_unsure: is_unsure(finding),
    slope: finding.floor.map(floor => floor.per_day()),
    warm_up: growth.warm_up,
    jumps: growth.jumps,
  }
}

live columns = [
  column("number", "Run"),
  column("start", "First reading"),
  column("length", "Length", numeric: true),
  column("troughs", "Troughs", numeric: true),
  column("warm_up", "Warm-up", numeric: true),
  column("jumps", "Jumps", numeric: true),
  column("slope", "Slope a day", numeric: true),
  column("verdict", "Verdict"),
]

pub view RunsTable() {
  live table = data_table.table(source.whole_runs.map(row_for), row => "{row.number}", @columns)

  <data_table.Table table={@table} label="Runs of the process">
    view cell(row, field) { <Cell row={row} field={field}/> }
  </data_table.Table>
  if @table.page_count > 1 { <data_table.Footer table={@table}/> }
}

view Cell(row: RunRow, field: Str) {
  match field {
    "number" => <button class="link" on.click={select(row.number)}>"Run {row.number}"</button>
    "start" => "{format.moment(row.start)}"
    "length" => "{format.span(row.length)}"
    "troughs" => "{row.troughs.with_commas()}"
    "warm_up" => "{format.change(row.warm_up)}"
    "jumps" => "{format.change(row.jumps)}"
    "slope" => "{row.slope.map(format.change) else "No floor"}"
    else => <span class="status" class.danger={row.is_leaking}>
      {row.verdict}
      if row.is_unsure { <Unsure/> }
    </span>
  }
}

fn select(number: Int) {
  cursors.select(cursors.stretch_of(source.runs[number - 1]))
  Window.scroll_into_view("chart")
}
