import ./paste { Paste, parse }
import ../words/format

const two_readings = "2026-03-04,5\n2026-03-05,6"

// Gives the restarts in UTC, and then the problems.
fn read_in(restart_zone: Str, restarts: Str) -> List<Text> {
  parsed = parse(Paste { readings: two_readings, restarts, restart_zone })
  expect parsed.can_be_inspected() == parsed.problems.is_empty()
  parsed.recording.restarts.map(at => format.exact_moment(at))
    + parsed.problems.map(problem => problem.message)
}

test "a restart with no offset is local time in the chosen zone" {
  (name, restarts) = each(
    ("UTC", "2026-12-01 00:00\n2026-12-04 00:00"),
    ("Europe/Berlin", "2026-12-01 01:00\n2026-12-04 01:00 # build 412"),
    ("America/New_York", "2026-11-30 19:00\n2026-12-03 19:00"),
    ("Australia/Adelaide", "2026-12-01 10:30\n2026-12-04 10:30"),
    ("Europe/Berlin", "2026/12/01 01:00:00, 2026338T01"),
  )

  expect read_in(name, restarts) == ["2026-12-01 00:00:00", "2026-12-04 00:00:00"]
}

test "each restart has the offset of its own date, however far off that is" {
  expect read_in("Europe/Berlin", "2026-10-20 02:00\n2026-12-04 01:00\n2500-07-01 02:00:00.250")
    == ["2026-10-20 00:00:00", "2026-12-04 00:00:00", "2500-07-01 00:00:00.250"]
}

test "a time that says where it is ignores the zone, and a note or a heading chooses none" {
  restarts = each(
    "1796342400",
    "1796342400000",
    "2026-12-04 00:00Z",
    "2026-12-04 00:00 UTC",
    "2026/12/04 UTC",
    "time,note\n\"2026-12-04T00:00:00UTC \",deploy",
    "2026-12-03 19:00-05:00",
    "2026-12-04 01:00 # New York",
    "2026-12-04 01:00 # UTC",
    "Time (UTC),reason\n2026-12-04 01:00,UTC",
  )

  expect read_in("Europe/Berlin", restarts) == ["2026-12-04 00:00:00"]
}

test "a bare date is the start of that day, even where the clocks skip or repeat midnight" {
  expect read_in("Europe/Berlin", "2026-12-04") == ["2026-12-03 23:00:00"]
  expect read_in("America/Havana", "2026-03-08\n2026-11-01")
    == ["2026-03-08 05:00:00", "2026-11-01 04:00:00"]
}

test "a zone's abbreviation still has to be mended, and so does a time that's out of range" {
  restart = each("2026-12-04 01:00 CET", "1970-01-01 00:30")
  expect read_in("Europe/Berlin", restart) == [
    "“{restart}” isn't a time. Write a time like 2026-12-03 14:21+01:00, and put # before a note",
  ]
}

test "a time that came twice, or never, has to be given its offset" {
  expect read_in("Europe/Berlin", "2026-10-25 02:00\n2026-03-29 02:59") == [
    "“2026-10-25 02:00” came twice, as the clocks went back. Add its offset, +02:00 or +01:00",
    "“2026-03-29 02:59” was skipped, as the clocks went forward. Check the zone, or add its offset",
  ]
  expect read_in("Europe/Berlin", "2026-10-25 01:59\n2026-10-25 02:00+01:00\n2026-10-25 03:00")
    == ["2026-10-24 23:59:00", "2026-10-25 01:00:00", "2026-10-25 02:00:00"]
}

test "a zone that isn't known is never taken for UTC" {
  expect read_in("Mars/Olympus", "1796342400\n2026-12-04 01:00") == [
    "2026-12-04 00:00:00",
    "“2026-12-04 01:00” is in a zone that this page doesn't know. Choose another",
  ]
}

test "a note labels its local restart, which may be listed again with an offset" {
  restarts = "2026-12-04 01:00 # build 412\n2026-12-04 00:00Z # again"
  notes = parse(Paste { restarts, restart_zone: "Europe/Berlin" }).recording.notes
  expect notes.size == 1 and notes.get(1_796_342_400_000) == "build 412"
}

fn drawn_zone(draw: u16) -> Text {
  names = tzdata.names()
  names[Int(draw) % names.size]
}

// These run from 2001 to 2100.
type Second = Int where 1_000_000_000 <= it <= 4_100_000_000

// Goes the other way, from an instant to its local time. Few instants are near a change of the
// clocks, so the hours around the next one are tried too.
test "a local restart is the same as that instant with its offset, unless it came twice" (
  draw: u16,
  second: Second,
) {
  restart_zone = drawn_zone(draw)
  place = tzdata.load(restart_zone) else panic("a listed zone is missing")
  drawn = Moment.checked_from_ms(1000 * second) else panic("it's out of range")
  change = place.next_change(drawn - 24h) else drawn
  for at in [drawn] + List.filled_by(9, i => change + 30m * (i - 4)) {
    local = place.format("%F %T", at)
    with_offset = parse(Paste { restarts: "{local}{place.format("%:z", at)} # deploy" })
    expect with_offset.recording.restarts.map(it => Int(it)) == [at.ms()]

    parsed = parse(Paste { restarts: "{local} # deploy", restart_zone })
    shift = 1s * (place.offset_at(change - 1s).seconds - place.offset_at(change).seconds)
    if change - shift <= at < change + shift {
      expect parsed.recording.restarts.is_empty() and parsed.problems.size == 1
    } else {
      expect parsed == with_offset
    }
  }
}

test "the zone never moves a reading or a count" (draw: u16, seconds: List<Second>) {
  rows = seconds.map(second => "{format.exact_moment(1000 * second)},500,7\n").join("")
  paste = Paste { readings: rows, requests: each("", rows), restarts: "1796342400" }
  expect parse(Paste { ..paste, restart_zone: drawn_zone(draw) }) == parse(paste)
}
