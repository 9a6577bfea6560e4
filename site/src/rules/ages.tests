import ./fixtures { ramp, sawtooth, spelled, warming }
import ./readings { hour }
import ./runs { find_runs }

// Gives how the run's troughs are marked, and the sizes of those that are counted.
fn marked_and_counted(heights: [F64]) -> (Text, List<F64>) {
  recording = Recording { readings: sawtooth(heights), restarts: [0] }
  run = find_runs(recording, 100.0)[0]
  (spelled(run.troughs), age_run(run, recording).counted.map(it => F64(it.reading.megabytes)))
}

test "an age is from the last restart at or before the run, in whatever order they're listed" {
  var recording = Recording {
    readings: sawtooth(ramp(6, 500.0, 0.0)),
    restarts: [99 * hour, 15 * hour, 13 * hour, 27 * hour, 14 * hour],
  }

  recording.notes[13 * hour] = "never read"
  recording.notes[27 * hour] = "build 412"
  runs = find_runs(recording).map(run => age_run(run, recording))
  expect runs.map(run => run.started_at) == [none, some(15 * hour), some(27 * hour)]
  expect runs.map(run => run.note) == ["", "", "build 412"]
  expect runs.map(run => run.counted.map(it => it.age / hour)) == [[], [3], [3, 9]]
}

test "a warm-up is counted, and so is an opening step" {
  climb = [300.0, 420.0, 480.0] + ramp(9, 500.0, 0.0)
  expect marked_and_counted(climb) == ("www000000000", climb)
  step = ramp(3, 300.0, 0.0) + ramp(60, 500.0, 0.0)
  expect marked_and_counted(step) == ("www" + "1".repeat(60), step)
}

test "nothing is counted from the first jump on, even if the floor comes back" {
  (before, away) = (ramp(8, 1000.0, 0.0), ramp(9, each(1300.0, 700.0), 0.0))
  expect marked_and_counted(before + away + before).1 == before
}

test "a jump counts as one though a long warm-up goes on after it" {
  heights = warming(24, 1.5)
  (marked, counted) = marked_and_counted(heights[..8].list() + heights[8..].map(it => it + 300.0))
  expect marked.starts_with("w".repeat(9)) and counted == heights[..8]
}

test "strays aren't counted" {
  level = ramp(5, 500.0, 0.0)
  expect marked_and_counted(level + [800.0] + level + [800.0]) == ("00000s00000s", level + level)
}

test "partial clearings aren't counted, even where they're marked as warm-up" {
  (deep, begins) = each((ramp(8, 500.0, 0.0), "ppppppp0"), (warming(8, 1.5), "wwwwwwww"))
  heights = deep.flat_map(height => ramp(7, height, 45.0))
  (marked, counted) = marked_and_counted(heights)
  expect marked.starts_with(begins) and counted == deep[1..]
}
