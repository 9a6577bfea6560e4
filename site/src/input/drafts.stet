// Keeps a draft in step with the saved data, without losing what's been typed in either.
import ./paste { Paste }

// The draft began as `seen`, and what's saved has since become `saved`.
pub fn catch_up(draft: Paste, seen: Paste, saved: Paste) -> Paste {
  claim keeps_edits(result.readings, draft.readings, seen.readings, saved.readings)
  claim keeps_edits(result.requests, draft.requests, seen.requests, saved.requests)
  claim keeps_edits(result.restarts, draft.restarts, seen.restarts, saved.restarts)

  if saved != seen { saved } else { draft }
}

// A box that's been typed in keeps all of its text, and any other shows what's saved.
spec fn keeps_edits(shown: Str, draft: Str, seen: Str, saved: Str) -> Bool {
  if draft == seen { shown == saved } else { shown.starts_with(draft) }
}
