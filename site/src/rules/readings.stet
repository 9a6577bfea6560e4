// Memory readings, and how restarts divide them.

// Milliseconds since 1970 in UTC, up to the end of the year 9999.
pub type Instant = Int where 0 <= it <= 253_402_300_799_999

// The upper bound is an exabyte. It keeps infinities and NaN out of every fit.
pub type Megabytes = F64 where 0.0 <= it <= 1e12

pub const minute = 60_000
pub const hour = 60 * minute
pub const day = 24 * hour

// `line` is where the reading stands in the pasted text, counting from 1.
pub data Reading { at: Instant, megabytes: Megabytes, line: Int = 0 }

// A reading taken at the very instant of a restart belongs to the new process.
pub spec fn is_same_process(a: Reading, b: Reading, restarts: [Instant]) -> Bool {
  every restart in restarts { (a.at < restart) == (b.at < restart) }
}

// Gives each run of the process its own list. The restarts may be in any order, and may repeat.
pub fn split_at_restarts(readings: [Reading], restarts: [Instant]) -> List<List<Reading>> {
  // No reading is lost, repeated or changed.
  claim identical(result.flat_map(run => run), readings)
  claim every run in result { not run.is_empty() }
  claim every run in result {
    every reading in run { is_same_process(run[0], reading, restarts) }
  }

  // Only a restart ends a run.
  claim every i in 1..result.size {
    not is_same_process(result[i - 1][0], result[i][0], restarts)
  }

  var runs = List<List<Reading>>()
  var start = 0
  while start < readings.size {
    end = end_of_run(readings, start, restarts)
    runs.push(readings[start..end].list())
    start = end
  }

  runs
}

fn end_of_run(readings: [Reading], start: Int, restarts: [Instant]) -> Int {
  require 0 <= start < readings.size
  claim start < result <= readings.size
  claim every i in start..result { is_same_process(readings[start], readings[i], restarts) }
  claim if result < readings.size {
    not is_same_process(readings[start], readings[result], restarts)
  }

  began = readings[start].at
  for i in start + 1..readings.size {
    at = readings[i].at
    if restarts.any(restart => (began < restart) != (at < restart)) { return i }
  }

  readings.size
}
