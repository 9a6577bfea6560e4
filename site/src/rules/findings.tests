import ./helpers { ramp, sawtooth, warming, with_noise }
import ./readings { Reading, day, hour }
import ./runs { Recording, find_runs }
import ./traffic { Total }

const always = Stretch { from: 0, to: 999 * day }

fn finding_for(heights: [F64], limit: F64? = 2000.0, stretch: Stretch = always) -> Finding {
  examine(find_runs(Recording { readings: sawtooth(heights) }), stretch, Outlook { limit })[0]
}

test "a leak of 40 MB a day, with 1,400 MB to go, has 35 days left" {
  forecast = finding_for(ramp(11, 500.0, 10.0)).forecast else panic("there is no forecast")
  expect forecast.days() == 35.0
  expect forecast.time_after(forecast.days()) == 66 * hour + 35 * day

  // The teeth are 1,000 MB tall.
  expect forecast.peak_days() == 10.0
}

test "more traffic doesn't hurry a leak that isn't known to follow it" {
  runs = find_runs(Recording { readings: sawtooth(ramp(11, 500.0, 10.0)) })
  finding = examine(runs, always, Outlook { limit: 2000.0, traffic: 2.0 })[0]
  expect finding.forecast.map(it => it.days()) == 35.0
}

test "a floor that is already over the limit has no time left" {
  expect finding_for(ramp(11, 500.0, 10.0), limit: 550.0).forecast.map(it => it.days()) == 0.0
}

test "there is no forecast from five troughs, a level or falling floor, or without a limit" {
  expect finding_for(ramp(5, 500.0, 10.0)).forecast is none
  expect finding_for(ramp(20, 500.0, 0.0)).forecast is none
  expect finding_for(ramp(20, 500.0, -5.0)).forecast is none
  expect finding_for(ramp(20, 500.0, 10.0), limit: none).forecast is none
}

test "a trough that is right under a cursor is in the stretch" {
  heights = ramp(20, 500.0, 10.0)
  expect finding_for(heights, stretch: Stretch { from: 6 * hour, to: 36 * hour }).verdict == :rising
  expect finding_for(heights, stretch: Stretch { from: 6 * hour, to: 36 * hour - 1 }).verdict
    == :too_few
}

test "two level runs at different heights make no trend together" {
  readings = sawtooth(ramp(10, 500.0, 0.0) + ramp(10, 504.0, 0.0))
  runs = find_runs(Recording { readings, restarts: [64 * hour] })
  expect examine(runs, always, Outlook {}).map(finding => finding.verdict) == [:level, :level]
}

test "growth is divided among warm-up, jumps and the leak" {
  finding = finding_for([200.0, 400.0] + ramp(8, 500.0, 1.0) + ramp(8, 758.0, 1.0))
  expect finding.growth() == Growth { warm_up: 300.0, jumps: 250.0, steady: 15.0 }
}

test "a stretch inside the warm-up gets no forecast" {
  finding = finding_for(warming(80, 4.0), stretch: Stretch { from: 0, to: 3 * day })
  expect finding.verdict == :warming_up and finding.forecast is none
}

// Counts the forecasts that a shape gets under a hundred different noises.
fn count_forecasts(heights: [F64]) -> Int {
  List
    .filled_by(100, seed => finding_for(with_noise(heights, 10.0, seed)))
    .count(finding => finding.forecast is not none)
}

test "noise, warm-up and jumps raise at most two false alarms in a hundred" {
  expect count_forecasts(ramp(80, 500.0, 0.0)) <= 2
  expect count_forecasts(ramp(8, 500.0, 0.0)) <= 2
  expect count_forecasts(warming(80, each(1.0, 3.0, 6.0, 12.0, 25.0))) <= 2
}

test "a jump of any size that clears the noise is rarely taken for a leak" {
  expect count_forecasts(ramp(60, 500.0, 0.0) + ramp(20, each(530.0, 560.0, 800.0), 0.0)) <= 2
}

test "a leak is always found under noise, warm-up or a jump" {
  expect count_forecasts(ramp(80, 500.0, 0.5)) == 100
  expect count_forecasts(warming(80, 2.0, leak: 1.0)) == 100
  expect count_forecasts(ramp(40, 500.0, 1.0) + ramp(40, 840.0, 1.0)) == 100
}

test "any readings at all give findings whose figures are finite" (rows: List<(u8, u8, u8)>) {
  var recording = Recording {}, at = 0, requests = 0.0
  for i, (gap, size, count) in rows {
    at += Int(gap) * hour
    requests += F64(count)
    recording.readings.push(Reading { at, megabytes: F64(Int(size) + 9 * i + 900 * (i % 2)) })
    recording.totals.push(Total { at, requests })
  }

  for finding in examine(
    find_runs(recording),
    Stretch { from: 0, to: at },
    Outlook { limit: 4e3 },
  ) {
    growth = finding.growth()
    expect (growth.warm_up + growth.jumps + growth.steady).is_finite()
    if finding.forecast is some(forecast) {
      expect 0.0 <= forecast.soonest_days() <= forecast.days() <= forecast.latest_days() < 1e30
    }
  }
}
