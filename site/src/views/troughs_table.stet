// Lists the troughs between the cursors, each with the line of the pasted text that it came from.
import browser
import csv
import fields
import icons { Icon }
import extra/data_table { column }
import ../rules/findings { Finding }
import ../state/cursors
import ../words/format

pub data TroughRow { time: Text, megabytes: F64, run: Int, role: Text, line: Int }

pub TroughRow is fields.Fields

fn rows_for(finding: Finding) -> List<TroughRow> {
  finding.troughs.map(trough => TroughRow {
    time: format.exact_moment(trough.reading.at),
    megabytes: trough.reading.megabytes,
    run: finding.run_number,
    role: trough.role().label,
    line: trough.reading.line,
  })
}

live columns = [
  column("time", "Time (UTC)"),
  column("role", "Counts as"),
  column("megabytes", "Memory (MB)", numeric: true),
  column("run", "Run", numeric: true),
  column("line", "Line", numeric: true),
]

pub view TroughsTable() {
  live rows = cursors.findings.flat_map(rows_for)
  live table = data_table.table(@rows, row => row.time, @columns)

  fn download() {
    var writer = csv.Writer.for_programs(',', line_ending: :lf)
    writer.write_row(@columns.map(shown => shown.label))
    for row in @rows { writer.write_row(@table.cell_texts(row, @columns)) }
    Files.download(File([writer.take_text()], "troughs.csv"))
  }

  <data_table.Table
    table={@table}
    label="Troughs"
    empty="There are no troughs between the cursors."
  />
  <data_table.Footer table={@table}/>
  <p>
    <button class="small" disabled={@rows.is_empty()} on.click={download()}>
      <Icon name={icons.download}/>"Download as CSV"
    </button>
  </p>
}
