// The rules for comparing runs, stated from the runs' counted troughs to the summary.
import ./ages { AgedRun }
import ./conclusions { conclude, is_blamed, is_cleared }
import ./gaps { repeats, shared_ages }
import ./outcomes { compare_runs }
import ./traffic { Total }

spec fn is_eligible(run: AgedRun) -> Bool { run.started_at is not none and run.counted.size >= 6 }

pub proof fn the_baseline_is_chosen_or_earliest(runs: [AgedRun], chosen: Int?, totals: [Total]) {
  claim if compare_runs(runs, chosen, totals) returns compared {
    compared.size == runs.size
      and (every i, run in runs { identical(compared[i].run, run) })
      and (any run in runs { is_eligible(run) }) == (any it in compared { it.outcome == :baseline })
      and every i, run in runs {
        if compared[i].outcome == :baseline {
          is_eligible(run)
            and if any other in runs { other.number == chosen and is_eligible(other) } {
              run.number == chosen
            } else {
              every j in 0..i { not is_eligible(runs[j]) }
            }
        }
      }
  }
}

// Every later run is judged if it has six troughs at shared ages, and no other run is.
pub proof fn runs_are_compared_at_shared_ages(runs: [AgedRun], chosen: Int?, totals: [Total]) {
  claim if compare_runs(runs, chosen, totals) returns compared {
    every b, baseline in compared {
      every i, it in compared {
        if baseline.outcome == :baseline {
          (is_blamed(it) or is_cleared(it) or it.outcome == :traffic_differs)
            == (b < i and shared_ages(it.run.counted, baseline.run.counted).size >= 6)
        }
      }
    }
  }
}

pub proof fn a_repeat_is_never_worse(runs: [AgedRun], chosen: Int?, totals: [Total]) {
  claim if compare_runs(runs, chosen, totals) returns compared {
    every baseline in compared {
      every it in compared {
        if baseline.outcome == :baseline and repeats(it.run.counted, baseline.run.counted) {
          not is_blamed(it)
        }
      }
    }
  }
}

pub proof fn one_restart_is_named_only_after_a_good_run(
  runs: [AgedRun],
  chosen: Int?,
  totals: [Total],
) {
  claim if compare_runs(runs, chosen, totals) returns compared
      and conclude(compared) returns :worse(earliest, first, _)
      and earliest == first {
    is_blamed(compared[first])
      and (compared[first - 1].outcome == :baseline or is_cleared(compared[first - 1]))
  }
}
