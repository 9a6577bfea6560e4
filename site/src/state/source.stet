// The data that's being inspected, which is either a sample or the person's own.
import json { Json }
import storage
import ./cursors
import ../input/paste { Paste, parse }
import ../input/samples { Sample }
import ../rules/findings { Stretch, examine }
import ../rules/forecasts { Outlook }
import ../rules/runs { find_runs }
import ../words/format

pub type Setting = F64 where 0.0 < it <= 1e12, "Enter a number of megabytes above 0."

pub data Dataset {
  paste: Paste = Paste {},
  limit: Setting? = none,
  smallest_clearing: Setting? = none,
}

pub Dataset is Json

live saved = storage.slot("own-data", Dataset {}, on.outside_change: follow_other_tab())

// This is none while the person's own data is open.
pub var sample: Sample? = :checkout
var shown = dataset_of(:checkout)

pub live own: Dataset? = if @sample is none { @shown } else { @saved.found }

// What's saved may be from another version of the page, so it's checked as pasted text is.
pub live is_own_refused = @sample is not none
  and @saved.found is some(dataset)
  and not parse(dataset.paste).can_be_inspected()

pub live limit = @shown.limit
pub live smallest_clearing = @shown.smallest_clearing
live pasted = @shown.paste
live parsed = parse(@pasted)
pub live problem_count = @parsed.problems.size
pub live recording = @parsed.recording
pub live runs = find_runs(@recording, @smallest_clearing)

// A run keeps its number and its troughs for as long as this stays the same.
pub live basis_of_troughs =
  (@pasted.readings, @parsed.unit, @pasted.restarts, @pasted.restart_zone, @smallest_clearing)

// Nothing is opened unless it has readings, so there's always a run.
pub live extent = Stretch { from: @runs[0].start(), to: @runs[@runs.size - 1].end() }
pub live whole_runs = examine(@runs, @extent, Outlook { limit: @limit })

fn dataset_of(chosen: Sample) -> Dataset {
  Dataset { paste: chosen.server().record(), limit: Setting.of(chosen.limit) }
}

pub fn open_sample(chosen: Sample) { open(dataset_of(chosen), chosen) }

pub fn open_own(dataset: Dataset) {
  open(dataset, none)
  save()
}

pub fn reopen_own() {
  if @own is some(dataset) and not @is_own_refused { open(dataset, none) }
}

task start_with_own { reopen_own() }

// A tab that kept its older copy would save that over the other tab's work.
fn follow_other_tab() {
  if @sample is not none { return }
  match @saved.found {
    some(newer) if newer.paste == @shown.paste => @shown = newer
    some(newer) if parse(newer.paste).can_be_inspected() => open(newer, none)
    else => open_sample(:checkout)
  }
}

pub fn forget_own() {
  _ = Storage.set(:local, "own-data", none)
  @saved.read_again()
  if @sample is none { open_sample(:checkout) }
}

fn save() {
  if @sample is none { @saved.set(@shown) }
}

fn open(dataset: Dataset, chosen: Sample?) {
  @sample = chosen
  @shown = dataset
  cursors.reset()
}

pub fn set_limit(megabytes: Setting?) {
  @shown.limit = megabytes
  save()
}

pub fn set_smallest_clearing(megabytes: Setting?) {
  @shown.smallest_clearing = megabytes
  save()
}

pub fn add_restarts(times: [Int]) {
  @shown.paste.restarts =
    "{@shown.paste.restarts.trim()}\n{times.map(format.restart_line).join("\n")}".trim()
  cursors.reset()
  save()
}
