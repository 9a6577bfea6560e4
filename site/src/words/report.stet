// Writes findings as plain text, to paste into a bug report.
import ./blame { blame }
import ./cautions { cautions }
import ./format
import ./summary
import ../rules/findings { Finding }
import ../rules/outcomes { Compared }

pub fn report(findings: [Finding], traffic_percent: Int) -> Text {
  findings.map(finding => lines_for(finding, traffic_percent).join("\n")).join("\n\n")
}

pub fn comparison_report(runs: [Compared]) -> Text {
  found = blame(runs)
  number = runs.first_where(it => it.outcome == :baseline)?.run.number
  against = number.map(baseline => " against run {baseline}") else ""
  points = (found.details + found.cautions).map(line => "\n- {line}")
  "Compare runs{against}, with times in UTC\n{found.headline}{points.join("")}"
}

fn lines_for(finding: Finding, traffic_percent: Int) -> List<Text> {
  (from, to) = (format.exact_moment(finding.stretch.from), format.exact_moment(finding.stretch.to))
  var lines: List<Text> = [
    "Run {finding.run_number}, {from} to {to} UTC",
    summary.headline(finding),
  ]

  if summary.measured_since(finding) is some(since) { lines.push(since) }
  for fact in summary.facts(finding) { lines.push("- {fact.label}: {fact.value}. {fact.note}") }

  if finding.forecast is some(forecast) {
    traffic = if finding.floor?.driver == :traffic {
      " and {traffic_percent}% of this traffic"
    } else {
      ""
    }

    lines.push("- That's for a limit of {format.size(forecast.limit)}{traffic}.")
  }

  lines + cautions(finding).map(caution => "- {caution}")
}
