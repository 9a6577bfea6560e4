// Changes a draft of the person's data, without losing what's been typed, and without carrying a
// choice over from one set of readings to another.
import ./source { Dataset }
import ../input/paste { Paste, first_reading_line }

// Readings that begin alike are taken for the same ones, with lines added or mended.
fn begin_alike(one: Str, other: Str) -> Bool {
  one == other or (first_reading_line(one) is some(line) and first_reading_line(other) == line)
}

// A choice that's made while the box is empty is for the readings to come.
fn has_choices_for(dataset: Dataset, readings: Str) -> Bool {
  dataset.paste.readings.is_blank() or begin_alike(dataset.paste.readings, readings)
}

// While the box is emptied or its first reading is typed again, the choices wait in `set_aside`,
// with the readings that they're for. They come back only if that line does.
pub fn set_readings(edit draft: Dataset, edit set_aside: Dataset, readings: Str) {
  claim draft.paste.readings == readings and identical(draft.limit, old draft.limit)
  claim draft.paste.requests == old draft.paste.requests
    and draft.paste.restarts == old draft.paste.restarts
    and draft.paste.restart_zone == old draft.paste.restart_zone

  spec latest = if has_choices(old draft) { old draft } else { old set_aside }
  claim if has_choices_for(latest, readings) returns is_kept {
    has_choices_of(draft, if is_kept { latest } else { Dataset {} })
  }

  claim not has_choices(set_aside)
    or identical(set_aside, old draft)
    or identical(set_aside, old set_aside)

  chooser = if has_choices(draft) { copy draft } else { copy set_aside }
  draft.paste.readings = readings
  set_aside = Dataset {}
  if has_choices_for(chooser, readings) {
    draft = with_choices(draft, chooser)
  } else {
    draft = with_choices(draft, Dataset {})
    if may_lead_back(readings, chooser.paste.readings) { set_aside = chooser }
  }
}

fn may_lead_back(readings: Str, earlier: Str) -> Bool {
  so_far = first_reading_line(readings) else return true
  first_reading_line(earlier) is some(line) and line.starts_with(so_far)
}

fn has_choices(dataset: Dataset) -> Bool {
  dataset.paste.unit is not none
    or dataset.paste.count_kind is not none
    or dataset.smallest_clearing is not none
}

// The draft began as `seen`, and what's saved has since become `saved`.
pub fn catch_up(draft: Dataset, seen: Dataset, saved: Dataset) -> Dataset {
  spec typed = draft.paste
  spec was = seen.paste
  spec now = saved.paste
  claim keeps_edits(result.paste.readings, typed.readings, was.readings, now.readings)
  claim keeps_edits(result.paste.requests, typed.requests, was.requests, now.requests)
  claim keeps_edits(result.paste.restarts, typed.restarts, was.restarts, now.restarts)
  claim result.paste.restart_zone
    == if typed.restart_zone == was.restart_zone { now.restart_zone } else { typed.restart_zone }

  // Of two different sets of readings, the one that's shown brings its own choices.
  claim if begin_alike(typed.readings, now.readings) returns false {
    (result.paste.readings == typed.readings and has_choices_of(result, draft))
      or (result.paste.readings == now.readings and has_choices_of(result, saved))
  }

  claim result.paste.unit == typed.unit or result.paste.unit == now.unit
  claim result.paste.count_kind == typed.count_kind or result.paste.count_kind == now.count_kind
  claim identical(result.smallest_clearing, draft.smallest_clearing)
    or identical(result.smallest_clearing, saved.smallest_clearing)

  var merged = Dataset {
    paste: Paste {
      readings: edited_or_saved(draft.paste.readings, seen.paste.readings, saved.paste.readings),
      requests: edited_or_saved(draft.paste.requests, seen.paste.requests, saved.paste.requests),
      restarts: with_new_lines(draft.paste.restarts, seen.paste.restarts, saved.paste.restarts),
      restart_zone: edited_or_saved(
        draft.paste.restart_zone, seen.paste.restart_zone, saved.paste.restart_zone,
      ),
    },
    limit: if saved.limit == seen.limit { draft.limit } else { saved.limit },
  }

  if not begin_alike(draft.paste.readings, saved.paste.readings) {
    return with_choices(
      merged,
      if merged.paste.readings == draft.paste.readings { draft } else { saved },
    )
  }

  // What was seen says which choices are new, unless it was for other readings.
  before = if begin_alike(seen.paste.readings, saved.paste.readings) { seen } else { Dataset {} }
  merged.paste.unit = edited_or_saved(draft.paste.unit, before.paste.unit, saved.paste.unit)
  merged.paste.count_kind =
    edited_or_saved(draft.paste.count_kind, before.paste.count_kind, saved.paste.count_kind)
  merged.smallest_clearing = if saved.smallest_clearing == before.smallest_clearing {
    draft.smallest_clearing
  } else {
    saved.smallest_clearing
  }

  merged
}

fn edited_or_saved<T: Equal + Copy>(draft: T, seen: T, saved: T) -> T {
  if draft == seen { saved } else { draft }
}

fn with_choices(take dataset: Dataset, chooser: Dataset) -> Dataset {
  dataset.paste.unit = chooser.paste.unit
  dataset.paste.count_kind = chooser.paste.count_kind
  dataset.smallest_clearing = chooser.smallest_clearing
  dataset
}

// The page adds restarts itself, and those have to be kept beside the ones that were typed.
fn with_new_lines(draft: Str, seen: Str, saved: Str) -> Text {
  if draft == seen { return saved }
  known = Set.of(seen.lines() + draft.lines())
  draft + saved.lines().filter(line => not known.has(line)).map(line => "\n{line}").join("")
}

// A box that's been typed in keeps all of its text, and any other shows what's saved.
spec fn keeps_edits(shown: Str, draft: Str, seen: Str, saved: Str) -> Bool {
  if draft == seen { shown == saved } else { shown.starts_with(draft) }
}

spec fn has_choices_of(dataset: Dataset, other: Dataset) -> Bool {
  dataset.paste.unit == other.paste.unit
    and dataset.paste.count_kind == other.paste.count_kind
    and identical(dataset.smallest_clearing, other.smallest_clearing)
}
