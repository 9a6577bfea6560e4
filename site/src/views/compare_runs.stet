// The section that sets each run against a baseline at equal age.
import ./results_table { ResultsTable }
import ../chart/age_chart { AgeChart }
import ../rules/ages { AgedRun }
import ../state/baseline
import ../words/blame { blame }

pub view CompareRuns() {
  if not baseline.has_runs_to_compare { return }

  <section id="compare-runs">
    <hgroup>
      <h2>"Compare runs"</h2>
      <p>"Each run against a baseline at equal age, so that their warm-ups cancel out."</p>
    </hgroup>
    <Summary/>
    <Overlay/>
    <ResultsTable runs={baseline.compared}/>
    <small class="muted">
      "A gap is how far a trough is above the baseline at the same age. The early and late gaps are "
      "the medians of the first and last thirds. Up to 3% of the baseline counts as no change."
    </small>
  </section>
}

view Summary() {
  live found = blame(baseline.compared)

  <div class="card stack summary">
    <h3 aria-live="polite">{@found.headline}</h3>
    <ul>
      for i, detail in @found.details key i { <li>{detail}</li> }
    </ul>
    for i, caution in @found.cautions key i { <p class="doubt">{caution}</p> }
  </div>
}

view Overlay() {
  if baseline.drawn.is_empty() {
    <p class="empty">"No run with a listed restart has a counted trough to draw."</p>
    return
  }

  <div class="card stack">
    <div class="row settings">
      if baseline.number is some(number) {
        <RunChoice
          label="Baseline"
          class="as-baseline"
          runs={baseline.candidates}
          number={number}
          on.change={baseline.choose(value)}
        />
      }
      if baseline.highlighted is some(number) {
        <RunChoice
          label="Highlight"
          class="as-highlighted"
          runs={baseline.others}
          number={number}
          on.change={baseline.pick(value)}
        />
      }
    </div>
    <AgeChart runs={baseline.drawn} baseline={baseline.number} highlighted={baseline.highlighted}/>
    <small class="muted">
      "Point at a trough, or use the arrow keys: left and right along a run, up and down between runs."
    </small>
  </div>
}

// The swatch makes each choice the chart's legend too.
view RunChoice(label: Str, runs: [AgedRun], number: Int, on.change: Int, ...span) {
  <label class="setting">
    <span class="swatch" ...></span>
    {label}
    <select aria-label={label} value={number} on.change={on.change(value)}>
      for run in runs {
        <option value={run.number}>
          if run.note.is_empty() { "Run {run.number}" } else { "Run {run.number}: {run.note}" }
        </option>
      }
    </select>
  </label>
}
