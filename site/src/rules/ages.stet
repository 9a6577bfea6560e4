// Measures each run from its own restart, so that runs can be set side by side.
import ./readings { Instant, Reading }
import ./runs { Recording, Run }
import ./traffic { Total, total_at }
import ./troughs { Trough }
import ./warm_up { end_of_opening }

// `age` is in milliseconds since the restart.
pub data Counted { age: Int, reading: Reading }

pub data AgedRun {
  key number: Int,
  // If no restart is listed before the run, it has no ages, and so no counted troughs.
  started_at: Instant?,
  note: Text = "",
  // This is the first restart after the run's readings, if there has been one.
  ended_at: Instant? = none,
  counted: List<Counted> = [],
  has_counts: Bool = false,
}

pub fn age_run(run: Run, recording: Recording) -> AgedRun {
  claim result.number == run.number and result.started_at == run.started_at
  claim every counted in result.counted {
    result.started_at == counted.reading.at - counted.age and any trough in run.troughs {
      identical(trough.reading, counted.reading) and trough.kind == :ordinary
    }
  }

  start = run.started_at else return AgedRun { number: run.number, started_at: none }

  next_count = recording.totals.get(recording.totals.partition_point(total => total.at < start))
  AgedRun {
    number: run.number,
    started_at: start,
    note: recording.notes.get(start) else "",
    ended_at: run.ended_at,
    counted: counted_ones(run.troughs).map(trough => {
      Counted { age: trough.reading.at - start, reading: trough.reading }
    }),
    has_counts: next_count is some(count) and count.at < (run.ended_at else count.at + 1),
  }
}

// Counts that skip a whole run don't cover it, though a total can be read off across the hole.
pub fn AgedRun.requests_between(self, from: Int, to: Int, totals: [Total]) -> F64? {
  if not @has_counts { return none }
  start = try @started_at
  (try total_at(totals, start + to)) - (try total_at(totals, start + from))
}

// These are the troughs before the first jump, with the warm-up, but no strays or partial
// clearings.
fn counted_ones(troughs: [Trough]) -> List<Trough> {
  kept = troughs.filter(trough => trough.kind == :ordinary)
  for i in 1..kept.size {
    // As in `mark_warm_up`, a step in a run's opening is no jump.
    is_opening = i <= end_of_opening(kept) and kept[i - 1].is_in_warm_up
    if kept[i].level != kept[i - 1].level and not is_opening { return kept[..i].list() }
  }

  kept
}
