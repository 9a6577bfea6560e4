import ./paste { Paste, parse }

// Gives the sizes, and the requests that came between the first row and the last.
fn read(paste: Paste) -> (List<F64>, F64?) {
  recording = parse(paste).recording
  (recording.readings.map(it => F64(it.megabytes)), recording.totals.last()?.requests)
}

// The two rows are a minute apart.
fn under(heading: Str) -> Text { "{heading}\n2026-03-04 05:06,9,500\n2026-03-04 05:07,7,400" }

test "free memory, a limit or the processor isn't taken for the memory in use" {
  names = each("mem_free,mem_used", "heap_max,heap_used", "%MEM,RSS", "cpu_used,rss", "5xx,heap")
  expect read(Paste { readings: under("time,{names}") }) == ([500.0, 400.0], none)
}

test "a latency or a count of errors isn't taken for the requests" {
  expect read(Paste { readings: under("time,heap,request_latency_ms") }).1 is none
  expect read(Paste { requests: under("time,errors,requests") }).1 == 400.0
}

test "a name of two words doesn't shift the columns" {
  expect read(Paste { readings: under("date time heap requests").replace(",", " ") })
    == ([9.0, 7.0], 400.0)
}

test "a unit or a rate that's in the heading is used" {
  expect read(Paste { readings: under("time,heapUsedGB,rps") }) == ([9216.0, 7168.0], 24_000.0)
}
