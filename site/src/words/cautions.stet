// The reasons not to take a finding at its word. Each has a row in the table, a rule in rules/ and
// a sentence in `Caution.words`.
import ./format
import ../rules/blind_spots { rise_that_may_be_a_leak, troughs_stop_at }
import ../rules/caveats
import ../rules/findings { Finding }
import ../rules/short_spells { has_climbed_lately, pace_around_a_spell }

// They are shown in this order. Those that could overturn the verdict have the warning sign, which
// stands in for them in a list of runs.
pub table Caution  | has_sign: Bool {
  young_leak       | true
  troughs_stop     | true
  rising_daily_low | true
  short_spell      | true
  climbed_lately   | true
  new_climb        | false
  ends_on_a_stray  | false
  climbing_again   | false
  speeding_up      | false
  run_has_ended    | false
  far_ahead        | false
}

pub fn cautions(finding: Finding) -> List<Text> {
  // No caution that's called for is left out.
  claim every caution: Caution {
    if caution.words(finding) is some(sentence) { result.has(sentence) }
  }

  claim if Caution.young_leak.words(finding) is some(sentence) { result.first() == sentence }

  Caution.all.filter_map(caution => caution.words(finding))
}

pub fn is_unsure(finding: Finding) -> Bool {
  Caution.all.any(caution => caution.has_sign and caution.words(finding) is not none)
}

// This is none if the finding doesn't call for the caution.
pub fn Caution.words(self, finding: Finding) -> Text? {
  // promises.stet says when these three are shown, and this is what they then say.
  claim if result is some(sentence) {
    match self {
      :young_leak => sentence.ends_with("may still be warming up.")
      :troughs_stop => sentence.ends_with("doesn't cover what follows.")
      :rising_daily_low => sentence.ends_with("which may be a leak.")
      else => true
    }
  }

  match self {
    :young_leak => {
      age = format.short_span(try caveats.age_of_young_leak(finding))
      "It's early. The last fitted trough is only {age} into this run, which may still be warming up."
    }
    :troughs_stop => {
      at = format.moment(try troughs_stop_at(finding))
      "The last trough is on {at}, long before the readings end. The floor doesn't cover what follows."
    }
    :rising_daily_low => {
      pace = format.size(try rise_that_may_be_a_leak(finding))
      "The daily low has risen three days running, by {pace} a day, which may be a leak."
    }
    :short_spell => {
      pace = format.change(try pace_around_a_spell(finding))
      "With no request counts, this may be only a quiet or busy spell. Over the whole stretch the floor moved {pace} a day, jumps aside."
    }
    :climbed_lately => {
      if not has_climbed_lately(finding) { return none }
      "The troughs have climbed in the last week. It takes request counts to tell a lasting stop from a few quiet days."
    }
    :new_climb => {
      climb = format.size(try caveats.climb_with_no_floor_yet(finding))
      "The floor has climbed {climb} since the change. It may be a leak."
    }
    :ends_on_a_stray => {
      if not caveats.ends_on_a_stray(finding) { return none }
      "The last trough is well off the floor. It may be the start of a jump."
    }
    :climbing_again => {
      if not caveats.is_climbing_again(finding) { return none }
      "The floor is climbing again. If no further drop comes, that's a leak."
    }
    :speeding_up => {
      if not caveats.is_a_quickening_leak(finding) { return none }
      "The leak is speeding up. Move the first cursor later to see its latest pace."
    }
    :run_has_ended => {
      at = format.moment(try caveats.restart_that_ended_a_leak(finding))
      "This run ended in a restart on {at}."
    }
    :far_ahead => {
      span = format.duration(try caveats.days_behind_a_far_forecast(finding))
      "That's a long way to look ahead from {span} of troughs."
    }
  }
}
