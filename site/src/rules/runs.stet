// Turns a recording into runs of the process, each with its troughs marked.
import ./clearings {
  Clearing, Tooth, find_clearings, guess_smallest_clearing, is_clearing, is_tooth,
}
import ./jumps { mark_jumps }
import ./readings { Instant, Reading, is_same_process, split_at_restarts }
import ./small_jumps { mark_small_jumps }
import ./traffic { Total, total_at }
import ./troughs { Trough }
import ./warm_up { mark_warm_up }

// The readings and the totals are in order of time.
pub data Recording {
  readings: List<Reading> = [],
  totals: List<Total> = [],
  restarts: List<Instant> = [],
  // These label the restarts that have a note.
  notes: Map<Instant, Text> = Map(),
}

pub fn Recording.peak(self) -> F64 {
  @readings.map(reading => F64(reading.megabytes)).max() else 0.0
}

pub data Run {
  key number: Int,
  readings: List<Reading>,
  // A fall of this size counts as a clearing. It was either chosen or guessed.
  smallest_clearing: F64,
  troughs: List<Trough>,
  // This is the last restart at or before the run's first reading, if one is listed.
  started_at: Instant?,
  // This is the first restart after the run's readings, if there has been one.
  ended_at: Instant?,
} where readings.size > 0

pub fn Run.start(self) -> Int { @readings[0].at }
pub fn Run.end(self) -> Int { @readings[@readings.size - 1].at }

pub spec fn are_all_readings(troughs: [Trough], readings: [Reading]) -> Bool {
  every trough in troughs {
    any reading in readings { identical(reading, trough.reading) }
  }
}

pub spec fn span_no_restart(troughs: [Trough], restarts: [Instant]) -> Bool {
  every a in troughs {
    every b in troughs { is_same_process(a.reading, b.reading, restarts) }
  }
}

pub spec fn mark_every_tooth(troughs: [Trough], readings: [Reading], smallest: F64) -> Bool {
  every tooth: Tooth {
    if is_tooth(readings, tooth, smallest) {
      any trough in troughs { identical(trough.reading, readings[tooth.low]) }
    }
  }
}

// Nothing else is marked, such as a peak or a reading of another run.
pub spec fn mark_only_clearings(troughs: [Trough], readings: [Reading], smallest: F64) -> Bool {
  every trough in troughs {
    any clearing: Clearing {
      is_clearing(readings, clearing, smallest)
        and identical(trough.reading, readings[clearing.low])
    }
  }
}

// One trough that was marked six times would otherwise be enough for a forecast.
pub spec fn mark_none_twice(troughs: [Trough], readings: [Reading]) -> Bool {
  is_in_order = every j in 0..readings.size {
    every i in 0..j { readings[i].at < readings[j].at }
  }

  not is_in_order
    or every i in 1..troughs.size { troughs[i - 1].reading.at < troughs[i].reading.at }
}

pub spec fn starts_at_its_restart(run: Run, restarts: [Instant]) -> Bool {
  first = run.readings[0].at
  began = run.started_at else return every at in restarts { at > first }
  restarts.has(began) and began <= first and every at in restarts { not (began < at <= first) }
}

// If `smallest_clearing` is none, it's guessed for each run.
pub fn find_runs(recording: Recording, smallest_clearing: F64? = none) -> List<Run> {
  claim every run in result { are_all_readings(run.troughs, recording.readings) }
  claim every run in result { span_no_restart(run.troughs, recording.restarts) }
  claim every run in result { starts_at_its_restart(run, recording.restarts) }
  claim every run in result {
    every trough in run.troughs {
      is_same_process(run.readings[0], trough.reading, recording.restarts)
    }
  }

  claim identical(result.flat_map(run => run.readings), recording.readings)
  claim every i in 1..result.size {
    not is_same_process(result[i - 1].readings[0], result[i].readings[0], recording.restarts)
  }

  claim every run in result {
    mark_every_tooth(run.troughs, run.readings, run.smallest_clearing)
  }

  claim every run in result {
    mark_only_clearings(run.troughs, run.readings, run.smallest_clearing)
      and mark_none_twice(run.troughs, run.readings)
  }

  claim every run in result {
    if smallest_clearing is some(size) { identical(run.smallest_clearing, size) }
  }

  var runs = List<Run>()
  for i, readings in split_at_restarts(recording.readings, recording.restarts) {
    smallest = smallest_clearing else guess_smallest_clearing(readings)
    troughs = with_roles(find_troughs(readings, recording.totals, smallest))
    started_at = recording.restarts.filter(at => at <= readings[0].at).max()
    ended_at = recording.restarts.filter(at => at > readings[0].at).min()
    runs.push(Run {
      number: i + 1,
      readings,
      smallest_clearing: smallest,
      troughs,
      started_at,
      ended_at,
    })
  }

  runs
}

fn find_troughs(readings: [Reading], totals: [Total], smallest: F64) -> List<Trough> {
  claim are_all_readings(result, readings)
  claim mark_every_tooth(result, readings, smallest)
  claim mark_only_clearings(result, readings, smallest) and mark_none_twice(result, readings)

  find_clearings(readings, smallest).map(clearing => {
    reading = readings[clearing.low]
    Trough {
      reading,
      peak: readings[clearing.peak].megabytes,
      requests: total_at(totals, reading.at),
    }
  })
}

// The heuristics work on a copy, and only their labels are kept, so they can't alter a reading.
fn with_roles(troughs: [Trough]) -> List<Trough> {
  claim result.size == troughs.size
  claim every i in 0..result.size { identical(result[i].reading, troughs[i].reading) }

  var marked = troughs.list()
  mark_jumps(edit marked)
  mark_warm_up(edit marked)
  mark_small_jumps(edit marked)
  List.filled_by(troughs.size, i => Trough {
    ..troughs[i],
    kind: marked[i].kind,
    is_in_warm_up: marked[i].is_in_warm_up,
    level: marked[i].level,
  })
}
