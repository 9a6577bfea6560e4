// Reads a restart's time in the zone that was chosen for the box of restarts.
import tzdata
import zone
import ./cells { parse_iso, parse_time }
import ../rules/readings { Instant }

pub const utc = "UTC"

// A name with no slash is another name for one of these, and some mislead: EST has no summer time.
pub fn zone_names() -> List<Text> { [Text(utc)] + tzdata.names().filter(name => name.has('/')) }

// Saved data may name a zone that only another version of the page knows.
pub type Clocks = universal | local(zone.Zone) | unknown

pub fn clocks_in(zone_name: Str) -> Clocks {
  if zone_name == utc { return :universal }
  :local(tzdata.load(zone_name) else return :unknown)
}

// A local time that came twice, or never, isn't read. A guess could be an hour out, and a trend
// would then be fitted across the restart.
pub fn parse_restart(cell: Str, clocks: Clocks) -> Instant? {
  claim if parse_iso(cell) is some(parsed)
      and is_unmarked(cell, parsed)
      and not is_just_a_date(cell)
      and clocks is :local(place) {
    is_when_clocks_showed(result, place, parsed.local_time())
  }

  if clocks is :universal { return parse_time(cell) }
  wall = parse_local_time(cell) else return parse_time(cell)
  :local(place) = clocks else return none
  if is_just_a_date(cell) { return Instant.of(place.start_of_day(wall.date).ms()) }
  :unique(moment) = place.to_moment(wall) else return none
  Instant.of(moment.ms())
}

// This is none for a Unix time, and for one with an offset, a Z or "UTC".
fn parse_local_time(cell: Str) -> zone.LocalTime? {
  if cell.to_float() is not none or cell.ends_with(utc) { return none }
  parsed = try parse_iso(cell)
  if parsed.offset is none { parsed.local_time() } else { none }
}

// A day of the year leaves room for an hour, as in 2026338T05.
fn is_just_a_date(cell: Str) -> Bool { cell.size <= 10 and not cell.upper_ascii().has('T') }

// Says what to do about a restart that's well written, and that only its zone keeps from being
// read.
pub fn trouble_with_zone(cell: Str, clocks: Clocks) -> Text? {
  wall = try parse_local_time(cell)
  match clocks {
    :universal => none
    :unknown => "“{cell}” is in a zone that this page doesn't know. Choose another"
    :local(place) => match place.to_moment(wall) {
      :unique(_) => none
      :ambiguous(first, second) => {
        (before, after) = (place.format("%:z", first), place.format("%:z", second))
        "“{cell}” came twice, as the clocks went back. Add its offset, {before} or {after}"
      }
      :skipped(..) =>
        "“{cell}” was skipped, as the clocks went forward. Check the zone, or add its offset"
    }
  }
}

pub proof fn only_a_local_time_is_moved(cell: Str, zone_name: Str) {
  claim if clocks_in(zone_name) returns clocks and parse_restart(cell, clocks) returns restart {
    restart == parse_time(cell)
      or (zone_name != "UTC" and parse_iso(cell) is some(parsed) and is_unmarked(cell, parsed))
  }
}

spec fn is_unmarked(cell: Str, parsed: zone.ParsedTime) -> Bool {
  parsed.offset is none and not cell.ends_with("UTC") and cell.to_float() is none
}

// There's a restart just if the clocks showed that time once, and then it's at that instant.
spec fn is_when_clocks_showed(restart: Instant?, place: zone.Zone, wall: zone.LocalTime) -> Bool {
  if 0 < wall.date.year < 9999 {
    (restart is none or any shown: Moment { place.shows(shown, wall) }) and every shown: Moment {
      if place.shows(shown, wall) {
        is_only = every other: Moment { other == shown or not place.shows(other, wall) }
        restart == if is_only { Instant.of(shown.ms()) } else { none }
      }
    }
  }
}
