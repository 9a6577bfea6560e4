// The cautions that an all-clear has to come with, stated from a run to the words that are shown.
import ./summary { cautions, is_unsure }
import ../rules/findings { Stretch, examine_run }
import ../rules/forecasts { Outlook }
import ../rules/runs { Run }
import ../rules/troughs { Trough }

// `examine_run` claims that a finding has all the run's troughs between the cursors.
pub proof fn troughs_that_stop_early_get_a_caution(run: Run, stretch: Stretch, outlook: Outlook) {
  claim if examine_run(run, stretch, outlook) returns finding
      and finding.floor is not none
      and run.readings.last_where(reading => stretch.from <= reading.at <= stretch.to) is some(last)
      and stop_long_before(finding.troughs, last.at)
      and cautions(finding) returns said {
    is_unsure(finding) and any caution in said { caution.ends_with("doesn't cover what follows.") }
  }
}

spec fn stop_long_before(troughs: [Trough], end: Int) -> Bool {
  troughs.size >= 2 and every i in 1..troughs.size {
    end - troughs[troughs.size - 1].reading.at
      > 3 * (troughs[i].reading.at - troughs[i - 1].reading.at)
  }
}
