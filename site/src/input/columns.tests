import random
import ./paste { Paste, parse }
import ../helpers { december, gist, pasted_finding }
import ../rules/fixtures { ramp }

// Gives the sizes, and the requests that came between the first row and the last.
fn read(paste: Paste) -> (List<F64>, F64?) {
  recording = parse(paste).recording
  (recording.readings.map(it => F64(it.megabytes)), recording.totals.last()?.requests)
}

// The two rows are a minute apart.
fn under(heading: Str) -> Text { "{heading}\n2026-03-04 05:06,9,500\n2026-03-04 05:07,7,400" }

test "free memory, a limit or the processor isn't taken for the memory in use" {
  names = each("mem_free,mem_used", "heap_max,heap_used", "%MEM,RSS", "cpu_used,rss", "5xx,heap")
  expect read(Paste { readings: under("time,{names}") }) == ([500.0, 400.0], none)
}

test "a latency or a count of errors isn't taken for the requests" {
  expect read(Paste { readings: under("time,heap,request_latency_ms") }).1 is none
  expect read(Paste { requests: under("time,errors,requests") }).1 == 400.0
}

test "a name of two words doesn't shift the columns" {
  expect read(Paste { readings: under("date time heap requests").replace(",", " ") })
    == ([9.0, 7.0], 400.0)
}

test "a unit or a rate that's in the heading is used" {
  expect read(Paste { readings: under("time,heapUsedGB,rps") }) == ([9216.0, 7168.0], 24_000.0)
}

const memory_names: List<(Text, F64)> = [
  ("heapUsed", 1.0),
  ("mem_used_gb", 1024.0),
  ("RSS (GiB)", 1024.0),
  ("VmRSS_kB", 1.0 / 1024.0),
  ("heap_gigabytes", 1024.0),
  ("container_memory_usage_bytes", 1.0 / 1_048_576.0),
  ("mem [G]", 1024.0),
]

const request_names: List<(Text, F64)> = [
  ("requests", 1.0), ("RequestCount", 1.0), ("hits", 1.0), ("QPS", 60.0), ("req/s", 60.0),
  ("requests_per_second", 60.0),
]

const other_names: List<Text> = [
  "heapTotal", "heap_max", "heap_committed", "MemFree", "MemAvailable", "memory_limit", "%MEM",
  "memory_percent", "memory_request", "swap_used", "disk_used", "cpu_used", "non_heap_used",
  "request_errors", "req_latency", "request_duration_ms", "cache_hits", "cpu_freq", "5xx",
  "threads",
]

test "memory and requests are found among any other columns, in any order" (
  memory: u8,
  requests: u8,
  others: List<u8>,
  seed: u8,
) {
  (memory_name, megabytes) = memory_names[memory % memory_names.size]
  (request_name, seconds) = request_names[requests % request_names.size]
  var columns = others.map(i => (other_names[i % other_names.size], "2", "1"))
  columns.extend([(memory_name, "500", "400"), (request_name, "9", "7")])
  var dice = random.new(seed)
  dice.shuffle(edit columns)
  columns.insert(0, (each("timestamp", "Date Time"), "2026-03-04 05:06", "2026-03-04 05:07"))

  separator = each(",", "\t", ";", " ")
  rows = [columns.map(it => it.0[..]), columns.map(it => it.1), columns.map(it => it.2)]
  text = rows.map(cells => cells.join(separator)).join("\n")
  expect read(Paste { readings: text, requests: each("", text) })
    == ([500.0 * megabytes, 400.0 * megabytes], 7.0 * seconds)
}

test "a column that's the only candidate is read, whatever else is in its name" {
  name = each("value", "heap_max", "total_rss", "rate-limit heap", "request-router memory")
  text = "time,{name}\n2026-03-04,500\n2026-03-05,400"
  expect read(Paste { readings: text }) == ([500.0, 400.0], none)
  expect read(Paste { requests: text }).1 == 400.0
}

// Writes a name in one of the ways that exports do.
fn spelled(subject: Str, word: Str, style: Int) -> Text {
  capital = word.first_bytes(1).upper_ascii() + (word.strip_prefix(word.first_bytes(1)) else "")
  match style {
    0 => "{subject}_{word}"
    1 => "{word}_{subject}_mb"
    2 => "{subject}{capital}"
    3 => "{subject.upper_ascii()} {word.upper_ascii()} (MB)"
    else => "{subject}Usage.{word}"
  }
}

test "memory in use comes before any that's spare, and before a heap's size, however it's spelled" {
  subject = each("mem", "Memory", "heap")
  word = each("unused", "idle", "cached", "remaining", "free", "init", "initial", "size", "max")
  other = spelled(subject, word, each(0..5))
  used = each(spelled(subject, each("used", "inuse"), each(0..5)), "used_mb", "in_use", "rss")
  expect read(Paste { readings: under("time,{other},{used}") }).0 == [500.0, 400.0]
  expect read(Paste { readings: under("time,{used},{other}") }).0 == [9.0, 7.0]
}

test "one of those words doesn't hide the memory in use, or put a constant before it" {
  names = each(
    "total_heap_size,used_heap_size",
    "heap_size,rss_size",
    "heap_max,heap_size",
    "heap_initial_size,heap_size",
    "threads,heap_size",
    "threads,memcached_rss",
    "threads,cache_heap_used",
    "mem_total,mem_used_without_cache",
    "cache_mem_used,mem_used",
    "affinity_heap_max,affinity_heap_used",
    "mem_idle,working_set",
  )

  expect read(Paste { readings: under("time,{names}") }).0 == [500.0, 400.0]
}

test "among readings or counts, a first line that names the separator is a comment" {
  (before, ending) = (each("", "\u{feff}", "\n# exported\n"), each("\n", "\r\n"))
  separator = each(",", ";", "\t")
  hint = each("sep={separator}", "SEP={separator}", "\"sep={separator}\"")
  rows = each(under("time,rps,heap_gb"), "2026-03-04,500,9\n2026-03-05,oops,7", "")
  rest = ending + rows.replace(",", separator)
  (hinted, commented) = ("{before}{hint}{rest}", "{before}#{rest}")
  expect parse(Paste { readings: hinted }) == parse(Paste { readings: commented })
  expect parse(Paste { requests: hinted }) == parse(Paste { requests: commented })
}

test "anywhere else, that line is still named" {
  parsed = parse(Paste { readings: "time,heap\nsep=,", restarts: "sep=,\n2026-03-04" })
  expect parsed.problems.map(it => "{it.part.name} {it.line}") == ["restarts 1", "readings 2"]
}

test "the memory in use is read, and not what's spare or the heap's size" {
  names = each(
    "mem_unused,mem_used",
    "heap_idle_mb,heap_inuse_mb",
    "mem_cached,mem_used",
    "mem_remaining,used_mb",
    "heap_size,heap_used",
    "HeapMemoryUsage.init,HeapMemoryUsage.used",
  )

  rows = parse(Paste { readings: december(ramp(24, 510.0, 10.0)) }).recording.readings
    .map(it => { "{it.at},{2048.0 - it.megabytes},{it.megabytes}\n" })

  expect gist(pasted_finding("time,{names}\n" + rows.join("")))
    == "A leak | +60 MB a day | Can't tell | Dec 26, 2026"
}

test "a first line of sep=, doesn't hide the heading or its unit" {
  readings = "sep=,\ntime,heap_gb\n" + december(ramp(24, 1.01, 0.01), tooth: 0.2)
  expect gist(pasted_finding(readings)) == "A leak | +61.4 MB a day | Can't tell | Dec 17, 2026"
  expect parse(Paste { readings }).problems.is_empty()
}
