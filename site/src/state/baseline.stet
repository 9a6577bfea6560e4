// The baseline that's chosen, and how each run compares with it. None of this reads the cursors.
import ./source
import ../rules/ages { age_run }
import ../rules/conclusions { conclude }
import ../rules/outcomes { can_be_baseline, compare_runs }

// These are the numbers of runs, which may mean other runs once the data has changed.
var chosen: Int? = none
var picked: Int? = none

task lapse {
  restart on source.basis_of_troughs

  @chosen = none
  @picked = none
}

pub live has_runs_to_compare = source.runs.size >= 2
pub live aged = source.runs.map(run => age_run(run, source.recording))
pub live candidates = @aged.filter(can_be_baseline)
pub live compared = compare_runs(@aged, @chosen, source.recording.totals)
pub live number = @compared.first_where(it => it.outcome == :baseline)?.run.number

pub live drawn = @aged.filter(run => not run.counted.is_empty())
pub live others = @drawn.filter(run => run.number != @number)

// Until another is picked, the chart highlights the run that the summary is about.
pub live highlighted: Int? = if @picked is not none and @picked != @number {
  @picked
} else {
  match conclude(@compared) {
    :no_worse(place) | :worse(_, place, _) => @compared[place].run.number
    :nothing_compared => @others.last()?.number
  }
}

pub fn choose(run_number: Int) { @chosen = run_number }
pub fn pick(run_number: Int) { @picked = run_number }
