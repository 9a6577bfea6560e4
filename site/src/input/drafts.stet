// Keeps a draft in step with the saved data, without losing what's been typed in either.
import ./paste { Paste }

// The draft began as `seen`, and what's saved has since become `saved`.
pub fn catch_up(draft: Paste, seen: Paste, saved: Paste) -> Paste {
  claim keeps_edits(result.readings, draft.readings, seen.readings, saved.readings)
  claim keeps_edits(result.requests, draft.requests, seen.requests, saved.requests)
  claim keeps_edits(result.restarts, draft.restarts, seen.restarts, saved.restarts)

  Paste {
    readings: if draft.readings == seen.readings { saved.readings } else { draft.readings },
    requests: if draft.requests == seen.requests { saved.requests } else { draft.requests },
    restarts: with_new_lines(draft.restarts, seen.restarts, saved.restarts),
    unit: if draft.unit == seen.unit { saved.unit } else { draft.unit },
    count_kind: if draft.count_kind == seen.count_kind {
      saved.count_kind
    } else {
      draft.count_kind
    },
  }
}

// The page adds restarts itself, and those have to be kept beside the ones that were typed.
fn with_new_lines(draft: Str, seen: Str, saved: Str) -> Text {
  if draft == seen { return saved }
  known = Set.of(seen.lines() + draft.lines())
  draft + saved.lines().filter(line => not known.has(line)).map(line => "\n{line}").join("")
}

// A box that's been typed in keeps all of its text, and any other shows what's saved.
spec fn keeps_edits(shown: Str, draft: Str, seen: Str, saved: Str) -> Bool {
  if draft == seen { shown == saved } else { shown.starts_with(draft) }
}
