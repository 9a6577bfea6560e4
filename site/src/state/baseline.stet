// The baseline that's chosen, and how each run compares with it. None of this reads the cursors.
import ./source
import ../rules/ages { age_run }
import ../rules/outcomes { can_be_baseline, compare_runs }

// This is a run's number, which may mean another run once the data has changed.
var chosen: Int? = none

task lapse {
  restart on source.basis_of_troughs

  @chosen = none
}

pub live has_runs_to_compare = source.runs.size >= 2
pub live aged = source.runs.map(run => age_run(run, source.recording))
pub live candidates = @aged.filter(can_be_baseline)
pub live compared = compare_runs(@aged, @chosen, source.recording.totals)
pub live number = @compared.first_where(it => it.outcome == :baseline)?.run.number

pub fn choose(run_number: Int) { @chosen = run_number }
