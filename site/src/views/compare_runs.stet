// The section that sets each run against a baseline at equal age.
import ./results_table { ResultsTable }
import ../rules/ages { AgedRun }
import ../state/baseline
import ../words/blame { blame }

pub view CompareRuns() {
  if not baseline.has_runs_to_compare { return }

  <section id="compare-runs">
    <hgroup>
      <h2>"Compare runs"</h2>
      <p>"Each run against a baseline at equal age, so that their warm-ups cancel out."</p>
    </hgroup>
    <Summary/>
    if baseline.number is some(number) {
      <RunChoice
        label="Baseline"
        runs={baseline.candidates}
        number={number}
        on.change={baseline.choose(value)}
      />
    }
    <ResultsTable runs={baseline.compared}/>
  </section>
}

view Summary() {
  live found = blame(baseline.compared)

  <div class="card stack summary">
    <h3 aria-live="polite">{@found.headline}</h3>
    <ul>
      for i, detail in @found.details key i { <li>{detail}</li> }
    </ul>
    for i, caution in @found.cautions key i { <p class="doubt">{caution}</p> }
  </div>
}

view RunChoice(label: Str, runs: [AgedRun], number: Int, on.change: Int) {
  <label class="setting">
    {label}
    <select aria-label={label} value={number} on.change={on.change(value)}>
      for run in runs {
        <option value={run.number}>
          if run.note.is_empty() { "Run {run.number}" } else { "Run {run.number}: {run.note}" }
        </option>
      }
    </select>
  </label>
}
