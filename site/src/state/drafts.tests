import ./source { Setting }
import ../input/cells { Unit }
import ../rules/traffic { CountKind }

const first = "2026-12-01 02:00,0.7\n2026-12-01 04:00,0.5"
const other = "2026-12-01 02:00,700\n2026-12-01 04:00,0.5"

fn chosen_for(readings: Str) -> Dataset {
  Dataset {
    paste: Paste { readings, unit: :gigabytes, count_kind: :per_second },
    smallest_clearing: 150.0,
  }
}

fn guessed_for(readings: Str) -> Dataset { Dataset { paste: Paste { readings } } }

// Puts each text in the box in turn.
fn with_readings(take draft: Dataset, texts: [Text]) -> Dataset {
  var set_aside = Dataset {}
  for text in texts { set_readings(edit draft, edit set_aside, text) }
  draft
}

test "choices outlast any change but one to the first reading's line" {
  readings = each(
    first + "\n2026-11-01,9",
    first.replace("0.5", "0.6"),
    "# exported\ntime,heap\noops\n{first}",
    first.replace("\n", "\r\n"),
  )

  expect with_readings(chosen_for(first), [readings]) == chosen_for(readings)
}

test "a new first reading resets them, even under the same heading or bad line" {
  above = each("", "time,heap\n", "# exported\n", "2026-12-01 01:00,NaN\n")
  readings = above + each(other, first.replace("02:00", "03:00"), "2026-11-01,9\n{first}", "")
  expect with_readings(chosen_for(above + first), [readings]) == guessed_for(readings)
}

test "choices come back when the same first reading is put back, but not after another" {
  keys = List.filled_by(first.size + 1, count => Text(first.first_bytes(count)))
  expect with_readings(chosen_for(first), keys) == chosen_for(first)
  expect with_readings(chosen_for(first), ["", first]) == chosen_for(first)
  expect with_readings(chosen_for(first), ["", other]) == guessed_for(other)
  expect with_readings(chosen_for(first), [other, first]) == guessed_for(first)
}

test "a choice that's made before the paste stands" {
  expect with_readings(chosen_for(""), [first]) == chosen_for(first)
}

test "a choice for the saved readings doesn't reach new ones in the draft" {
  expect catch_up(guessed_for(other), guessed_for(first), chosen_for(first)) == guessed_for(other)
}

test "readings from another tab come with their own choices" {
  before = each("", first)
  expect catch_up(chosen_for(before), guessed_for(before), guessed_for(other)) == guessed_for(other)
  expect catch_up(guessed_for(before), guessed_for(before), chosen_for(other)) == chosen_for(other)
}

test "a draft that keeps its readings keeps its choices, whatever another tab pastes" {
  longer = first + "\n2026-12-02,0.9"
  expect catch_up(chosen_for(longer), chosen_for(first), guessed_for(other)) == chosen_for(longer)
  expect catch_up(chosen_for(other), chosen_for(first), guessed_for(other)) == chosen_for(other)
}

test "a choice for the same readings is taken up, from the draft or from what's saved" {
  longer = first + "\n2026-12-02,0.9"
  expect catch_up(guessed_for(longer), guessed_for(first), chosen_for(first)) == chosen_for(longer)
  expect catch_up(chosen_for(longer), guessed_for(first), guessed_for(first)) == chosen_for(longer)
  expect catch_up(chosen_for(longer), chosen_for(first), guessed_for(first)) == guessed_for(longer)
  expect catch_up(guessed_for(longer), chosen_for(first), chosen_for(first)) == guessed_for(longer)
}

// Each of three servers is only ever given its own choices, so one that strays can be told.
type Server = Int where 0 <= it <= 2
type Tab = Int where 0 <= it <= 1
type Step = paste(Server, more_lines: Bool) | clear | choose | set_clearing | inspect | forget

fn server_of(dataset: Dataset) -> Int? {
  dataset.paste.readings.lines().first()?.cut(',').1?.to_int()
}

fn has_only_its_own_choices(dataset: Dataset) -> Bool {
  server = server_of(dataset) else return dataset == Dataset {}
  (dataset.paste.unit is none or dataset.paste.unit == Unit.all[server])
    and (dataset.paste.count_kind is none or dataset.paste.count_kind == CountKind.all[server])
    and (dataset.smallest_clearing is none
      or dataset.smallest_clearing == Setting.of(F64(server + 1)))
}

test "whatever two tabs do, no readings get a choice that was made for others" (
  steps: List<(Tab, Step)>,
) {
  var drafts = [Dataset {}, Dataset {}], set_aside = [Dataset {}, Dataset {}], saved = Dataset {}
  for (tab, step) in steps {
    var seen = [copy saved, copy saved]
    match step {
      :paste(server, more_lines) => {
        more = if more_lines { "\n2026-12-02,9" } else { "" }
        set_readings(edit drafts[tab], edit set_aside[tab], "2026-12-01,{server}{more}")
      }
      :clear => set_readings(edit drafts[tab], edit set_aside[tab], "")
      :choose => if server_of(drafts[tab]) is some(server) {
        drafts[tab].paste.unit = Unit.all[server]
        drafts[tab].paste.count_kind = CountKind.all[server]
      }
      :set_clearing => if server_of(saved) is some(server) {
        saved.smallest_clearing = Setting.of(F64(server + 1))
      }
      :inspect => {
        saved = copy drafts[tab]
        seen[tab] = drafts[tab]
      }
      :forget => saved = Dataset {}
    }

    for i in 0..2 { drafts[i] = catch_up(drafts[i], seen[i], saved) }
    expect drafts.all(draft => has_only_its_own_choices(draft))
  }
}

fn in_zone(restart_zone: Str, readings: Str = first) -> Dataset {
  Dataset { paste: Paste { readings, restart_zone } }
}

test "the zone stays when the readings change" {
  readings = each("", other)
  expect with_readings(in_zone("Asia/Tokyo"), [readings])
    == in_zone("Asia/Tokyo", readings: readings)
}

test "a zone that's been chosen in the draft stands, and otherwise the saved one is taken up" {
  readings = each(first, other)
  (seen, saved) = (in_zone("Asia/Tokyo"), in_zone("Europe/Berlin", readings: readings))
  expect catch_up(seen, seen, saved) == saved
  expect catch_up(in_zone("UTC"), seen, saved) == in_zone("UTC", readings: readings)
}
