// The panel that says what's found between the cursors.
import icons { Icon }
import widgets/toasts
import ../rules/findings { Finding, Growth }
import ../state/baseline
import ../state/cursors
import ../words/cautions { cautions, is_unsure }
import ../words/format
import ../words/report { comparison_report, report }
import ../words/summary

action copy_report() {
  skip if running

  var text = report(cursors.findings, cursors.traffic_percent)
  if baseline.has_runs_to_compare { text += "\n\n{comparison_report(baseline.compared)}" }

  if await Clipboard.write(text) {
    toasts.show("Copied the findings.")
  } else {
    toasts.show("This browser wouldn't copy the findings.", kind: :error)
  }
}

pub view VerdictPanel() {
  <aside class="card stack verdict" aria-label="Between the cursors">
    if cursors.finding is some(finding) {
      <Details finding={finding}/>
      if cursors.findings.size > 1 { <EachRun/> }
      <button
        class="copy icon ghost small"
        aria-label="Copy the findings"
        data-tip="Copy the findings"
        on.click={copy_report()}
      >
        <Icon name={icons.clipboard_copy}/>
      </button>
    } else {
      <h2>"No readings here"</h2>
      <p class="muted">"The cursors are in a gap between two runs."</p>
    }
  </aside>
}

view Details(finding: Finding) {
  <hgroup class.leak={finding.verdict == :rising}>
    <small class="muted">
      "Run {finding.run_number}, {format.moment(finding.stretch.from)} to {format.moment(finding.stretch.to)}"
    </small>
    <h2 aria-live="polite">{summary.headline(finding)}</h2>
    if summary.measured_since(finding) is some(since) { <p class="since">{since}</p> }
  </hgroup>
  <dl class="facts">
    for fact in summary.facts(finding) {
      <div>
        <dt>{fact.label}</dt><dd class="value">{fact.value}</dd><dd class="note">{fact.note}</dd>
      </div>
    }
  </dl>
  <TrafficToCome finding={finding}/>
  for caution in cautions(finding) { <p class="caution">{caution}</p> }
  <GrowthBars growth={finding.growth()}/>
}

view TrafficToCome(finding: Finding) {
  floor = finding.floor else return

  if floor.driver != :traffic or finding.forecast is none { return }

  requests = (floor.requests_per_day() else return) * F64(cursors.traffic_percent) / 100.0

  <label class="what-if">
    <span>
      "At {cursors.traffic_percent}% of this traffic: {format.count(requests)} requests a day"
    </span>
    <input
      type="range"
      aria-label="Traffic to come"
      min="25"
      max="400"
      step="25"
      value={cursors.traffic_percent}
      on.input={cursors.expect_traffic(value)}
    />
  </label>
}

view EachRun() {
  <p class="note">"The cursors span {cursors.findings.size} runs, and each is fitted by itself."</p>
  <div class="each-run">
    for finding in cursors.findings key finding.run_number {
      tip = if is_unsure(finding) { some(unsure_tip) } else { none }
      <button class="small" data-tip={tip} on.click={cursors.select(finding.stretch)}>
        "Run {finding.run_number}: {finding.verdict.label}"
        if tip is not none { <Unsure aria-hidden="true"/> }
      </button>
    }
  </div>
}

const unsure_tip = "It's too soon to be sure. Select the run to see why."

// Where a verdict is only listed, this stands in for the cautions that could overturn it.
pub view Unsure(...span) {
  <span class="unsure" role="img" aria-label={unsure_tip} data-tip={unsure_tip} ...>
    <Icon name={icons.triangle_alert}/>
  </span>
}

view GrowthBars(growth: Growth) {
  largest = [growth.warm_up, growth.jumps, growth.earlier else 0.0, growth.steady]
      .map(it => it.abs())
      .max()
    else 0.0

  if largest == 0.0 { return }

  <div class="growth" role="group" aria-label="Where the growth came from">
    <Bar cause="warm-up" label="Warm-up" megabytes={growth.warm_up} largest={largest}/>
    <Bar cause="jumps" label="Jumps" megabytes={growth.jumps} largest={largest}/>
    if growth.earlier is some(earlier) {
      <Bar cause="earlier" label="Earlier trend" megabytes={earlier} largest={largest}/>
    }
    <Bar cause="trend" label="Trend" megabytes={growth.steady} largest={largest}/>
  </div>
}

view Bar(cause: Literal, label: Str, megabytes: F64, largest: F64) {
  <span>{label}</span>
  <span class="bar bar-{cause}" style.width="{(100.0 * megabytes.abs() / largest).round()}%"></span>
  <span class="number">{format.change(megabytes)}</span>
}
