// Spots a time that goes on into the next cell, and so would be misread from its own cell alone.
import ./cells { parse_iso }

// The next cell has the time of day, a zone or a half of the day.
pub fn goes_on_into(time: Str, next: Str) -> Bool {
  if next.find(':') is some(1..=2) and is_bare_date(time) { return true }
  shifts_a_time(next) and parse_iso(time) is some(parsed) and parsed.offset is none
}

fn is_bare_date(time: Str) -> Bool { time.size <= 10 and parse_iso(time) is not none }

fn shifts_a_time(cell: Str) -> Bool {
  plain = cell.lower_ascii().bytes.filter(c => c is not '(' | ')' | '[' | ']' | '.').utf8_lossy()
  word = plain.trim().cut(' ').0
  is_offset(word.strip_prefix("utc") else word.strip_prefix("gmt") else word)
    or shifting_words.has(word)
    or (word.has('/') and zone_areas.has(word.cut('/').0))
}

fn is_offset(word: Str) -> Bool {
  word.size is 2..=6 and word[0] is '+' | '-' and word.bytes[1..].all(c => c is '0'..='9' | ':')
}

const shifting_words: List<Text> = [
  "am", "pm", "local", "pacific", "mountain", "central", "eastern", "pt", "mt", "ct", "et", "pst",
  "pdt", "mst", "mdt", "cst", "cdt", "est", "edt", "ast", "adt", "akst", "akdt", "hst", "brt",
  "bst", "cet", "cest", "eet", "eest", "msk", "sast", "ist", "sgt", "hkt", "jst", "kst", "awst",
  "acst", "acdt", "aest", "aedt", "nzst", "nzdt",
]

const zone_areas: List<Text> = [
  "africa", "america", "asia", "atlantic", "australia", "etc", "europe", "indian", "pacific", "us",
]
