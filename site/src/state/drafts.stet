// Changes a draft of the person's data, without losing what's been typed, and without carrying a
// choice over from one set of readings to another.
import ./source { Dataset }
import ../input/paste { Paste, first_reading_line }

// Readings that begin alike are taken for the same ones, with lines added or mended.
fn begin_alike(one: Str, other: Str) -> Bool {
  one == other or (first_reading_line(one) is some(line) and first_reading_line(other) == line)
}

pub fn with_readings(draft: Dataset, readings: Str) -> Dataset {
  claim result.paste.readings == readings and identical(result.limit, draft.limit)
  claim result.paste.requests == draft.paste.requests
    and result.paste.restarts == draft.paste.restarts
  claim if begin_alike(draft.paste.readings, readings) returns is_alike {
    if is_alike or draft.paste.readings.is_blank() {
      has_choices_of(result, draft)
    } else {
      has_choices_of(result, Dataset {})
    }
  }

  Dataset { ..draft, paste: Paste { ..draft.paste, readings } }
}

// The draft began as `seen`, and what's saved has since become `saved`.
pub fn catch_up(draft: Dataset, seen: Dataset, saved: Dataset) -> Dataset {
  spec typed = draft.paste
  spec was = seen.paste
  spec now = saved.paste
  claim keeps_edits(result.paste.readings, typed.readings, was.readings, now.readings)
  claim keeps_edits(result.paste.requests, typed.requests, was.requests, now.requests)
  claim keeps_edits(result.paste.restarts, typed.restarts, was.restarts, now.restarts)

  // Of two different sets of readings, the one that's shown brings its own choices.
  claim if begin_alike(typed.readings, now.readings) returns false {
    (result.paste.readings == typed.readings and has_choices_of(result, draft))
      or (result.paste.readings == now.readings and has_choices_of(result, saved))
  }

  Dataset {
    paste: merged(draft.paste, seen.paste, saved.paste),
    limit: if saved.limit == seen.limit { draft.limit } else { saved.limit },
    smallest_clearing: saved.smallest_clearing,
  }
}

fn merged(draft: Paste, seen: Paste, saved: Paste) -> Paste {
  Paste {
    readings: if draft.readings == seen.readings { saved.readings } else { draft.readings },
    requests: if draft.requests == seen.requests { saved.requests } else { draft.requests },
    restarts: with_new_lines(draft.restarts, seen.restarts, saved.restarts),
    unit: if draft.unit == seen.unit { saved.unit } else { draft.unit },
    count_kind: if draft.count_kind == seen.count_kind {
      saved.count_kind
    } else {
      draft.count_kind
    },
  }
}

// The page adds restarts itself, and those have to be kept beside the ones that were typed.
fn with_new_lines(draft: Str, seen: Str, saved: Str) -> Text {
  if draft == seen { return saved }
  known = Set.of(seen.lines() + draft.lines())
  draft + saved.lines().filter(line => not known.has(line)).map(line => "\n{line}").join("")
}

// A box that's been typed in keeps all of its text, and any other shows what's saved.
spec fn keeps_edits(shown: Str, draft: Str, seen: Str, saved: Str) -> Bool {
  if draft == seen { shown == saved } else { shown.starts_with(draft) }
}

spec fn has_choices_of(dataset: Dataset, other: Dataset) -> Bool {
  dataset.paste.unit == other.paste.unit
    and dataset.paste.count_kind == other.paste.count_kind
    and identical(dataset.smallest_clearing, other.smallest_clearing)
}
