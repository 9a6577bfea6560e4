import time
import ../helpers { december, gist, pasted_finding }
import ../rules/fixtures { ramp }
import ../rules/readings { Instant, Reading, minute }
import ../words/format

fn sizes(paste: Paste) -> List<F64> {
  parse(paste).recording.readings.map(reading => F64(reading.megabytes))
}

fn totals(paste: Paste) -> List<F64> { parse(paste).recording.totals.map(total => total.requests) }

fn problems(paste: Paste) -> List<Text> {
  parse(paste).problems.map(problem => "{problem.part.name} {problem.line}: {problem.message}")
}

test "readings are put in order, and keep their times, values and lines" (values: List<u32>) {
  var text = "", expected = List<Reading>()
  for i, value in values {
    reading = Reading {
      at: 1_772_600_760_001 - 999 * i,
      megabytes: F64(value) / 1000.0,
      line: i + 1,
    }

    text += "{reading.at},{reading.megabytes}\n"
    if value > 0 { expected.insert(0, reading) }
  }

  expect parse(Paste { readings: text, unit: :megabytes }).recording.readings == expected
}

test "a unit comes from the cell, the person's choice, the heading or the size, in that order" {
  expect sizes(Paste { readings: "2026-03-04,2 GB", unit: :kilobytes }) == [2048.0]
  expect sizes(Paste { readings: "time,rss_kb\n2026-03-04,2", unit: :gigabytes }) == [2048.0]
  expect sizes(Paste { readings: "time,RSS (KiB)\n2026-03-04,2048" }) == [2.0]
  expect sizes(Paste { readings: "2026-03-04,{each(512, 524_288, 536_870_912)}" }) == [512.0]
}

test "a heading says which column is which" {
  paste = Paste { readings: "time,requests,cpu,heap\n2026-03-04,9,1,500\n2026-03-05,7,2,600" }
  expect sizes(paste) == [500.0, 600.0] and totals(paste) == [0.0, 7.0]
  expect totals(Paste { readings: "time,heap,cpu\n2026-03-04,500,9\n2026-03-05,600,7" }).is_empty()
}

test "counts in their own box replace those beside the readings" {
  paste = Paste { readings: "2026-03-04,500,9\n2026-03-05,600,7" }
  expect totals(paste) == [0.0, 7.0]
  expect totals(Paste { ..paste, requests: "2026-03-01,50\n2026-03-09,40" }) == [0.0, 40.0]
}

test "bad lines are named and skipped" {
  readings = "2026-03-04,500\nsoon,510\n2026-03-05,NaN\n2026-03-06\n2026-03-04,9\n2026-03-07,520,x"
  expect sizes(Paste { readings }) == [500.0, 520.0]
  expect parse(Paste { readings }).can_be_inspected()
  expect problems(Paste { readings }) == [
    "readings 2: “soon” isn't a time",
    "readings 3: “NaN” isn't a memory size",
    "readings 4: a memory size is missing",
    "readings 5: it repeats the time of line 1",
    "readings 6: “x” isn't a request count",
  ]
}

test "restarts may have notes, and may share a line" {
  restarts = "restarted at\n1772600760 # deploy 41\n1772600761, 1772600762"
  expect parse(Paste { restarts }).recording.restarts.map(at => at / 1000 % 10) == [0, 1, 2]
}

test "a restart that can't be read is never skipped" {
  restarts = each(
    "Mar 4 05:06",
    "2026-03-04 05:06 PM",
    "2026-03-04, 2026-03-44",
    "[2026-03-04T05:06Z]",
    "2026-03-04,05:06",
  )
  expect not accepts_restarts(restarts)
}

test "a second restart on a line is never taken for a note" {
  restarts = each(
    "1772600760 1772700000 OOM",
    "1772600760, 1772700000 1772800000",
    "1772600760 1772700000000000",
    "1772600760,1772700000;1772800000",
    "2026-03-04 05:06, and 2026-03-05",
    "2026-03-04 05:06, Mar 5 6:00",
    "2026-03-04 05:06 (2026/03/05)",
    "2026-03-04 05:06, and again at 17:30",
    "2026-03-04 5pm",
  )
  expect not accepts_restarts(restarts)
}

test "a note may have numbers that aren't times" {
  note = each("v1.22.3", "OPS-1234", "pod api-7d9-2x", "on node1:8080", "commit a1234567890bc")
  parsed = parse(Paste { restarts: "1772600760{each(" ", ", ", "\t")}# deploy {note}" })
  expect parsed.recording.restarts == [1_772_600_760_000] and parsed.problems.is_empty()
}

test "any text can be pasted" (paste: Paste) {
  expect parse(paste).recording.readings.size <= paste.readings.lines().size
}

// The proofs take each cell as it's read. These tests write out known values, and read them back.
type Second = Int where 1_000_000_000 <= it <= 9_999_999_999
type Quarters = Int where -48 <= it <= 56
type Style = seconds | milliseconds | as_shown | slashed | offset(Quarters)

table Separator | text: Str {
  comma         | ","
  tab           | "\t"
  semicolon     | "; "
  spaces        | "  "
}

fn written(second: Second, style: Style) -> Text {
  match style {
    :seconds => "{second}"
    :milliseconds => "{second}000"
    :as_shown => format.exact_moment(1000 * second)
    :slashed => "{iso(1000 * second).replace("-", "/").replace("T", " ")} UTC"
    :offset(quarters) => {
      (sign, minutes) = (if quarters < 0 { "-" } else { "+" }, 15 * quarters.abs())
      local = iso(1000 * second + 15 * minute * quarters)
      "{local}{sign}{(minutes / 60).zero_pad(2)}:{(minutes % 60).zero_pad(2)}"
    }
  }
}

fn iso(at: Int) -> Text {
  time.format(Moment.checked_from_ms(at) else panic("it's out of range")).first_bytes(19)
}

test "a reading comes back exactly, however it's written" (
  second: Second,
  style: Style,
  separator: Separator,
  eighths: u16,
) {
  (unit, times) = each(("", 1.0), (" MB", 1.0), ("Gi", 1024.0), (" kB", 1.0 / 1024.0))
  size = F64(eighths) / 8.0
  digits = size.to_fixed(3).replace(".", if separator == :semicolon { "," } else { "." })
  readings = "# exported\r\n\r\n{written(second, style)}{separator.text}{digits}{unit}\r\n"
  parsed = parse(Paste { readings, unit: :megabytes })
  if eighths == 0 {
    expect parsed.recording.readings.is_empty() and parsed.problems.map(it => it.line) == [3]
  } else {
    expect parsed.recording.readings
      == [Reading { at: 1000 * second, megabytes: size * times, line: 3 }]
  }
}

test "every restart comes back exactly, however many share a line" (
  lines: List<(Separator, List<(Second, Style)>)>,
) {
  var restarts = "", expected = List<Int>()
  for (separator, times) in lines {
    restarts += times.map(((second, style)) => written(second, style)).join(separator.text) + "\n"
    expected.extend(times.map(((second, _)) => 1000 * second))
  }

  parsed = parse(Paste { restarts })
  expect parsed.problems.is_empty() and parsed.recording.restarts.map(at => Int(at)) == expected
}

test "a restart that the page adds itself reads back to the millisecond" (at: Instant) {
  expect parse(Paste { restarts: format.exact_moment(at) }).recording.restarts == [at]
  restarts = each("", "reason,time\n") + format.restart_line(at)
  restart_zone = each("UTC", "Europe/Berlin", "America/New_York")
  expect parse(Paste { restarts, restart_zone }).recording.restarts == [at]
}

test "whatever stands between two restarts, both are read or the line is refused" {
  styles = [Style.seconds, :milliseconds, :as_shown, :slashed, :offset(-32)]
  (first, second) =
    (written(1_772_600_760, styles[each(0..5)]), written(1_772_700_001, styles[each(0..5)]))
  between = each(" ", ",", ";", " and ", ", then ", " / ", " - ", " (", " | ", " OOM ")
  after = each("", " OOM", ")", ".", "; deploy", ", deploy", "\tdeploy")
  parsed = parse(Paste { restarts: "{first}{between}{second}{after}" })
  expect not parsed.problems.is_empty()
    or parsed.recording.restarts == [1_772_600_760_000, 1_772_700_001_000]
}

fn accepts_restarts(restarts: Str) -> Bool {
  parse(Paste { readings: "2026-03-04,5\n2026-03-05,6", restarts }).can_be_inspected()
}

test "part of a restart's time is never taken for a note" {
  expect not accepts_restarts(
    each(
      "2026-03-04 05:06 p.m.",
      "2026-03-04 05:06 GMT+2",
      "2026-03-04 05:06,PST",
      "2026-03-04 05:06:00,123 +0200",
      "2026-03-04 14h21",
      "2026-03-04 at noon",
    )
  )
}

test "a date that's run together isn't taken for a Unix time" {
  expect not accepts_restarts(each("202603040506", "20260304050600"))
}

test "a first restart in words isn't taken for a heading" {
  expect not accepts_restarts("yesterday\n2026-03-04 05:06")
}

test "a reading doesn't lose a time of day or a zone that's in the next column" {
  row = each("2026-03-04,05:06", "2026-03-04 05:06,PST")
  expect sizes(Paste { readings: "date,at,heap\n{row},500" }).is_empty()
}

test "a number after a date is never taken for its time of day" (drawn: u32) {
  bytes = each(2_147_483_648, Int(drawn))
  expected: List<F64> = if bytes == 0 { [] } else { [F64(bytes) / 1_048_576.0] }
  expect sizes(Paste { readings: "2026-03-04,{bytes}", unit: :bytes }) == expected
}

// Each of these says that a clock is this many hours ahead of UTC.
const shifts: List<(Text, Int)> = [
  ("PST", -8), ("cet", 1), ("(EDT)", -4), ("Pacific time", -8), ("Asia/Tokyo", 9), ("GMT+2", 2),
  ("UTC-0500", -5), ("+1", 1), ("-0800", -8), ("+09:00", 9), ("pm", -12), ("P.M.", -12),
]

test "a time with a word that shifts it is read right or refused" (
  second: Second,
  separator: Separator,
) {
  (qualifier, hours) = shifts[each(0..shifts.size)]
  local = "{written(second, :as_shown)}{separator.text}{qualifier}"
  at = 1000 * (second - 3600 * hours)

  restarts = local + each("", "{separator.text}deploy")
  expect not accepts_restarts(restarts) or parse(Paste { restarts }).recording.restarts == [at]

  readings = "{["time", "zone", "heap"].join(separator.text)}\n{local}{separator.text}500"
  expect parse(Paste { readings }).recording.readings.all(reading => reading.at == at)
}

test "a time that has its offset may have its zone as a note" (second: Second, quarters: Quarters) {
  restarts =
    "{written(second, each(Style.seconds, :offset(quarters)))},#{each("CET", "Asia/Tokyo")}"
  expect accepts_restarts(restarts)
    and parse(Paste { restarts }).recording.restarts == [1000 * second]
}

test "an ordinary note leaves a restart as it is" (second: Second, separator: Separator) {
  note = each("deploy 41", "kill -9", "41", "test", "- rollback", "api/web", "v1.2", "(UTC)")
  restarts = "{written(second, :as_shown)}{separator.text}#{note}"
  expect accepts_restarts(restarts)
    and parse(Paste { restarts }).recording.restarts == [1000 * second]
}

test "a first line is only a heading if it names a column of times" (separator: Separator) {
  rest = each("", "{separator.text}reason") + "\n1772600760"
  name =
    each("time", "Timestamp", "restarts", "restarted at", "startedAt", "boot_time", "Date (UTC)")
  expect accepts_restarts(name + rest)

  when = each("", "restarted ", "at ") + each("yesterday", "Monday", "last night", "lunchtime")
  expect not accepts_restarts(when + rest)
}

test "a unit in small letters stays with its size" {
  expect sizes(Paste { readings: "2026-03-04 900 mb\n2026-03-05 1.5 gb" }) == [900.0, 1536.0]
}

test "a size that a comma has cut in two is named, and not read as its first half" {
  paste = Paste { readings: "time,heap\n2026-03-04,999.5\n2026-03-05,1,024.5" }
  expect sizes(paste) == [999.5]
  expect problems(paste) == ["readings 3: its numbers don't line up with the heading"]
  expect sizes(Paste { readings: "time heap\n2026-03-05 10,000" }).is_empty()
  expect sizes(Paste { readings: "time,heap\n2026-03-05 10,500" }) == [500.0]
}

test "a unit is read in any case, after any separator" (unit: Unit, separator: Separator) {
  label = each(unit.label, unit.name, unit.label.replace("B", "iB"), unit.label.replace("B", "b"))
  word = each(label.lower_ascii(), label.upper_ascii(), label)
  readings = "2026-03-04{separator.text}3{each("", " ")}{word}"
  expect sizes(Paste { readings }) == [3.0 * unit.in_megabytes]
}

test "under a heading, numbers with commas in them are read whole or named" (
  size: u32,
  count: u32,
) {
  separator = each(",", "\t", " ")
  row = ["2026-03-05", Int(size).with_commas(), Int(count).with_commas()].join(separator)
  text = "time,heap_mb,requests\n2026-03-04,1,0\n".replace(",", separator) + row
  paste = Paste { readings: text, requests: each("", text) }
  has_problem = not problems(paste).is_empty()
  expect sizes(paste) == [1.0, F64(size)] or (sizes(paste) == [1.0] and has_problem)
  expect totals(paste) == [0.0, F64(count)] or (totals(paste) == [0.0] and has_problem)
}

const december_8 = 1_796_706_000_000

fn reads_restarts(restarts: Str, expected: [Int]) -> Bool {
  accepts_restarts(restarts)
    and parse(Paste { restarts }).recording.restarts.map(at => Int(at)) == expected
}

fn is_refused_with_advice(restarts: Str) -> Bool {
  not accepts_restarts(restarts)
    and problems(Paste { restarts }).all(problem => problem.contains("put # before a note"))
}

test "a word beside a restart has to be mended" {
  rest = each(",MEZ", " Berlin", " build 1796500000", "/06:00")
  expect is_refused_with_advice("2026-12-08 05:00{rest}")
}

test "a note adds no restart, even if it holds a time" {
  restarts = each(
    "2026-12-08 05:00 # OOM, release-2026-12-05",
    "2026-12-08 05:00 # was due 2026-12-05 04:00",
    "time,reason\n2026-12-08 05:00,build 1796500000",
    "time,reason\n2026-12-08 05:00,1796500000",
  )

  expect reads_restarts(restarts, [december_8])
}

type Letter = u8 where 'a' <= it <= 'z'
type Word = List<Letter> where 2 <= it.size <= 8

test "any word beside a restart has to be mended" (
  second: Second,
  style: Style,
  separator: Separator,
  letters: Word,
) {
  small = letters.map(letter => u8(letter)).utf8_lossy()
  if small == "utc" { return }
  (at, word) = (written(second, style), each(small, small.upper_ascii(), "{small}-1796500000"))
  line = each("{at}|{word}", "{word}|{at}", "{at}|{word}|{at}").replace("|", separator.text)
  expect is_refused_with_advice(each("", "time{separator.text}pod\n") + line)
}

// A note is made of these, so it may hold times, separators, quotes or anything else.
type Scrap = time(Second, Style) | separator(Separator) | quote | hash | other(Text)

fn note_of(scraps: [Scrap]) -> Text {
  parts = scraps.map(scrap => match scrap {
    :time(second, style) => written(second, style)
    :separator(separator) => Text(separator.text)
    :quote => "\""
    :hash => "#"
    :other(text) => text.replace("\n", " ").replace("\r", " ")
  })

  parts.join("")
}

test "whatever follows a # changes no restart" (
  times: List<(Second, Style)>,
  separator: Separator,
  scraps: List<Scrap>,
) {
  line = times.map(((second, style)) => written(second, style)).join(separator.text)
  note = "{each("", " ", "\t")}#{note_of(scraps)}"
  restarts = "{each("", "time{note}\n")}{line}{note}"
  expect reads_restarts(restarts, times.map(((second, _)) => 1000 * second))
}

test "whatever is quoted in a column of notes changes no restart" (
  second: Second,
  style: Style,
  scraps: List<Scrap>,
) {
  (separator, name) = (each(",", "\t", ";"), each("reason", "Note", "NOTES"))
  (at, note) = (written(second, style), "\"{note_of(scraps).replace("\"", "\"\"")}\"")
  expect reads_restarts("time{separator}{name}\n{at}{separator}{note}", [1000 * second])

  // A # would make a note of the time too.
  before = "{name}{separator}boot_time\n{note}{separator}{at}"
  expect if note.has('#') {
    not accepts_restarts(before)
  } else {
    reads_restarts(before, [1000 * second])
  }
}

test "a note that isn't quoted may have to be mended, but never adds a restart" (
  second: Second,
  style: Style,
  scraps: List<Scrap>,
) {
  (separator, at, note) = (each(",", "\t", ";"), written(second, style), note_of(scraps))
  restarts = "time{separator}reason\n{at}{separator}{note}"
  needs_quotes = note.contains(separator) or note.has('"')
  expect reads_restarts(restarts, [1000 * second])
    or (needs_quotes and is_refused_with_advice(restarts))
}

test "a note's cell may hold quotes, other separators or a time of day" {
  restarts = each(
    "time,reason\n2026-12-08 05:00,the \"big\" deploy",
    "time, reason\n2026-12-08 05:00, \"OOM, 2026-12-05\"",
    "time,reason\n2026-12-08 05:00,OOM;\t2026-12-05",
    "\u{feff}time\treason\tnotes\r\n2026-12-08 05:00\t\t2026-12-05\r\n",
    "note\ttime\treason\n\t2026-12-08 05:00\t2026-12-05",
    "# exported\n\ntime;note\n2026-12-08 05:00;1,5;",
  )

  expect reads_restarts(restarts, [december_8])
  expect reads_restarts("2026-12-08 # 05:00", [december_8 - 300 * minute])
}

test "a note never stands in for a missing time, or runs on into one" {
  restarts = each(
    "time\treason\n\t2026-12-05 04:00",
    "reason\ttime\n2026-12-05 04:00\t",
    "reason,time\n2026-12-05 04:00 #12,2026-12-08 05:00",
    "reason,time\n\"#12\",2026-12-08 05:00",
    "time,reason\n2026-12-08 05:00,was due,2026-12-05 04:00",
    "time,reason\n2026-12-08 05:00,\"fix #12\n2026-12-05 04:00\"",
  )

  expect is_refused_with_advice(restarts)
}

test "only a heading with commas, tabs or semicolons makes a column of notes" {
  restarts = each(
    "time reason\n2026-12-08 05:00 deploy",
    "time,reason\n2026-12-08 05:00 deploy",
    "time,cause\n2026-12-08 05:00,deploy",
    "2026-12-07,reason\n2026-12-08 05:00,deploy",
    "2026-12-07\ntime,reason\n2026-12-08 05:00,deploy",
  )

  expect is_refused_with_advice(restarts)
}

test "under such a heading, a line may still list restarts, and the page may add one" {
  restarts = each(
    "time,reason\n1796706000 1796706001",
    "started at,note,restarted at\n1796706000,OOM,1796706001",
    "reason,time\nOOM,1796706000\n{format.exact_moment(december_8 + 1000)}",
  )

  expect reads_restarts(restarts, [december_8, december_8 + 1000])
}

fn notes(restarts: Str) -> List<Text> {
  recording = parse(Paste { restarts }).recording
  expect accepts_restarts(restarts) and recording.notes.all((at, _) => recording.restarts.has(at))
  recording.restarts.map(at => recording.notes.get(at) else "")
}

test "restarts on a line share its note, and a repeated time takes its first" {
  expect notes("time # UTC\n1796706000, 1796706001 # build 412\n# a comment\n1796706002")
    == ["build 412", "build 412", ""]
  expect notes("1796706000 #\n2026-12-08 05:00 # first\n2026-12-08 06:00+01:00 # second")
    == ["first", "first", "first"]
  expect notes("started at,note,restarted at\n1796706000,OOM,1796706001") == ["OOM", "OOM"]
}

test "a note is kept as it was written" {
  (restarts, note) = each(
    ("time;note\n1796706000;heap 1,5 GB", "heap 1,5 GB"),
    ("time,reason\n1796706000,fix #12, again", "fix #12, again"),
    ("time,reason\n1796706000,PR#12", "PR#12"),
    ("time,reason\n1796706000, # build 412", "build 412"),
    ("time,reason\n1796706000,the \"big\" deploy", "the \"big\" deploy"),
    ("\u{feff}note\ttime\treason\r\nOOM\t1796706000\t2026-12-05\r\n", "OOM, 2026-12-05"),
    ("# exported\n\nreason,time\n,1796706000 # a;b", "a;b"),
    ("reason,time\n2026-12-08 05:00:00", ""),
    ("time,reason\n1796706000\rOOM # 1,5", "1,5"),
    ("\"2026-12-08 05:00 # build 412\"", "build 412"),
  )

  expect notes(restarts) == [note]
}

test "whatever follows a # is the note" (second: Second, style: Style, scraps: List<Scrap>) {
  note = note_of(scraps)
  expect notes("{written(second, style)} #{note}") == [Text(note.trim())]
}

test "whatever is quoted in a column of notes is the note" (second: Second, scraps: List<Scrap>) {
  (separator, note) = (each(",", "\t", ";"), note_of(scraps))
  row = "{written(second, :as_shown)}{separator}\"{note.replace("\"", "\"\"")}\""
  expect notes("time{separator}reason\n{row}") == [Text(note.trim())]
}

test "the first reading's line is found below a heading, comments and any bad lines" {
  above = each("", "time,heap\n", "# exported\n\n", "2026-03-09,NaN\n", "soon,5\n".repeat(50))
  expect first_reading_line("{above} 2026-03-05,600\r\n2026-03-04,500") == "2026-03-05,600"
  expect first_reading_line(above) is none
}

// With so few times, a 0 often has the time of a real reading, and may come before it.
type Slot = Int where 0 <= it <= 11
type Tenths = Int where 1 <= it <= 9999
type Zero = Int where 0 <= it < zeros.size
type Entry = real(Slot, Tenths) | missed(Slot, Zero)

const zeros: List<Text> = ["0", "0.00", "-0", "0 MB", "0kB", "\"0\""]

// The sizes are written in MB, KB or bytes, so that the unit has to be guessed.
test "readings of 0 are named, and change no other reading" (entries: List<Entry>) {
  (heading, scale) = (each("", "time,heap,requests\n"), each(0.1, 1e3, 1e6))
  var with_zeros = Text(heading), without = Text(heading), missed = List<Int>()
  for entry in entries {
    match entry {
      :real(slot, tenths) => {
        line = "{1_796_706_000 + slot},{scale * F64(tenths)},7\n"
        with_zeros += line
        without += line
      }
      :missed(slot, zero) => {
        with_zeros += "{1_796_706_000 + slot},{zeros[zero]},7\n"
        without += "#\n"
        missed.push(with_zeros.lines().size)
      }
    }
  }

  (found, expected) = (parse(Paste { readings: with_zeros }), parse(Paste { readings: without }))
  expect found.recording.readings == expected.recording.readings and found.unit == expected.unit
  expect found.problems.map(problem => problem.line)
    == (expected.problems.map(problem => problem.line) + missed).sorted()
}

test "a count beside a 0 still counts, unless a real reading has that time" {
  paste = Paste { readings: "2026-03-04,500,9\n2026-03-05,0,7\n2026-03-06,0,0\n2026-03-06,510,4" }
  expect sizes(paste) == [500.0, 510.0] and totals(paste) == [0.0, 7.0, 11.0]
  expect problems(paste) == [
    "readings 2: a size of 0 is taken for a missed reading",
    "readings 3: a size of 0 is taken for a missed reading",
  ]
}

test "any other size is a real reading, and a 0 is never the first" {
  expect sizes(Paste { readings: "2026-03-04,0.001\n2026-03-05,1 B" }) == [0.001, 1.0 / 1_048_576.0]
  expect first_reading_line("2026-03-04,0\n2026-03-05,600") == "2026-03-05,600"
}

test "six readings of 0 are skipped, and don't hide a leak" {
  missed = [1, 3, 5, 7, 9, 11].map(date => "2026-12-{date.zero_pad(2)} 05:00,0\n")
  readings = december(ramp(84, 510.0, 10.0)) + missed.join("")
  finding = pasted_finding(readings)
  expect gist(finding) == "A leak | +60 MB a day | Can't tell | Dec 26, 2026"
  expect finding.floor?.troughs.size == 84

  parsed = parse(Paste { readings })
  expect parsed.problems.map(problem => problem.line) == [170, 171, 172, 173, 174, 175]
  expect parsed.can_be_inspected()
}
