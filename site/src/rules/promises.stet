// The three rules of SPEC.md, stated from a recording all the way to what the page is given to
// show. The others rule out keeping those three by showing nothing, or the wrong figures.
import ./findings { Stretch, examine, examine_run }
import ./floors { trend_of }
import ./forecasts { Outlook, carries_on }
import ./runs { Recording, Run, find_runs, mark_every_tooth }

pub proof fn no_trend_crosses_a_restart(
  recording: Recording,
  smallest_clearing: F64?,
  stretch: Stretch,
  outlook: Outlook,
) {
  claim if find_runs(recording, smallest_clearing) returns runs
      and examine(runs, stretch, outlook) returns findings {
    every finding in findings {
      if finding.floor is some(floor) {
        every restart in recording.restarts {
          every a in floor.troughs {
            every b in floor.troughs { not (a.reading.at < restart <= b.reading.at) }
          }
        }
      }
    }
  }
}

pub proof fn every_trough_is_a_reading(recording: Recording, smallest_clearing: F64?) {
  claim if find_runs(recording, smallest_clearing) returns runs {
    every run in runs {
      every trough in run.troughs {
        any reading in recording.readings { identical(reading, trough.reading) }
      }
    }
  }
}

// Every reading is in a run, and every tooth of a run has its low point marked.
pub proof fn no_trough_is_missed(recording: Recording, smallest_clearing: F64?) {
  claim if find_runs(recording, smallest_clearing) returns runs {
    identical(runs.flat_map(run => run.readings), recording.readings) and every run in runs {
      mark_every_tooth(run.troughs, run.readings, smallest_clearing else run.smallest_clearing)
    }
  }
}

pub proof fn only_a_rising_floor_gets_a_forecast(runs: [Run], stretch: Stretch, outlook: Outlook) {
  claim if examine(runs, stretch, outlook) returns findings {
    every finding in findings {
      if finding.forecast is not none {
        finding.floor is some(floor)
          and floor.troughs.size >= 6
          and every trough in floor.troughs {
            stretch.from <= trough.reading.at <= stretch.to and trough.role() == :steady
          }
          and floor.by_time.slope > 0.0
          and any earlier in floor.troughs { earlier.megabytes() < floor.last().megabytes() }
      }
    }
  }
}

// The slope is beyond its margin of error, and lifts the floor by more than a thousandth.
pub proof fn a_level_floor_gets_no_forecast(runs: [Run], stretch: Stretch, outlook: Outlook) {
  claim if examine(runs, stretch, outlook) returns findings {
    every finding in findings {
      if finding.forecast is not none {
        finding.floor is some(floor)
          and trend_of(floor).per_day > trend_of(floor).margin
          and trend_of(floor).per_day * trend_of(floor).days > 0.001 * trend_of(floor).height
      }
    }
  }
}

pub proof fn a_forecast_carries_on_its_own_floor(runs: [Run], stretch: Stretch, outlook: Outlook) {
  claim if examine(runs, stretch, outlook) returns findings {
    every finding in findings {
      if finding.forecast is some(forecast) {
        finding.floor is some(floor)
          and carries_on(forecast, floor, outlook.traffic)
          and identical(outlook.limit, some(forecast.limit))
      }
    }
  }
}

// Nothing from before the change is fitted, and nothing steady is left out from then on.
pub proof fn a_floor_covers_just_its_latest_pace(runs: [Run], stretch: Stretch, outlook: Outlook) {
  claim if examine(runs, stretch, outlook) returns findings {
    every finding in findings {
      if finding.floor is some(floor) and finding.bend is some(bend) {
        every fitted in floor.troughs { fitted.reading.at >= bend.at }
          and every trough in finding.troughs {
            if trough.role() == :steady and trough.reading.at >= bend.at {
              any fitted in floor.troughs { identical(fitted, trough) }
            }
          }
      }
    }
  }
}

pub proof fn a_floor_with_no_change_covers_it_all(runs: [Run], stretch: Stretch, outlook: Outlook) {
  claim if examine(runs, stretch, outlook) returns findings {
    every finding in findings {
      if finding.floor is some(floor) and finding.bend is none {
        every trough in finding.troughs {
          if trough.role() == :steady {
            any fitted in floor.troughs { identical(fitted, trough) }
          }
        }
      }
    }
  }
}

// The age is from the last restart at or before the last fitted trough, or else from the run's
// first reading.
pub proof fn a_floor_is_young_for_just_24_hours(
  recording: Recording,
  smallest_clearing: F64?,
  stretch: Stretch,
  outlook: Outlook,
) {
  claim if find_runs(recording, smallest_clearing) returns runs {
    every run in runs {
      if examine_run(run, stretch, outlook) returns finding and finding.floor is some(floor) {
        at = floor.troughs[floor.troughs.size - 1].reading.at
        began = recording.restarts.filter(restart => restart <= at).max() else run.readings[0].at
        if at - began < 86_400_000 {
          finding.young_age == at - began
        } else {
          finding.young_age is none
        }
      }
    }
  }
}
