// The data that's being inspected.
import ../input/paste { parse }
import ../input/samples { Sample }
import ../rules/findings { Stretch }
import ../rules/runs { find_runs }

pub type Setting = F64 where 0.0 < it <= 1e12, "Enter a number of megabytes above 0."

pub var sample = Sample.checkout
pub var limit: Setting? = Setting.of(Sample.checkout.limit)

pub live recording = parse(@sample.server().record()).recording
pub live runs = find_runs(@recording)

// Nothing is opened unless it has readings, so there's always a run.
pub live extent = Stretch { from: @runs[0].start(), to: @runs[@runs.size - 1].end() }

pub fn open_sample(chosen: Sample) {
  @sample = chosen
  @limit = Setting.of(chosen.limit)
}

pub fn set_limit(megabytes: Setting?) { @limit = megabytes }
