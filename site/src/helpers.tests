// Text to paste, and steps on the page. The shapes of floors are in rules/fixtures.tests.
import test_tabs { BrowserTab, css, open_tab }
import ./input/paste { Paste, parse }
import ./rules/findings { Finding, Stretch }
import ./rules/fixtures { first_finding, ramp }
import ./words/summary

// This is midnight UTC on March 1, 2026, in Unix seconds.
const start = 1_772_323_200

pub fn time_at(hours: Int) -> Int { start + 3600 * hours }

// Writes a sawtooth whose troughs are at 6, 12, 18… hours, each 200 MB under the peak before it.
// `requests` has the count for each tooth, or is empty.
pub fn pasted_sawtooth(troughs: [F64], requests: [Int] = []) -> Text {
  var text = ""
  for i, trough in troughs {
    count = requests.get(i).map(total => ",{total / 2}") else ""
    text += "{time_at(6 * i + 3)},{trough + 200}{count}\n{time_at(6 * i + 6)},{trough}{count}\n"
  }

  text + "{time_at(6 * troughs.size + 3)},{(troughs.last() else 0) + 200}\n"
}

pub fn inspect(readings: Str, restarts: Str = "", limit: Str = "1000") -> BrowserTab {
  tab = open_tab("/")
  tab.click("Paste your data")
  tab.paste("Memory readings", readings)
  tab.type("Restart times", restarts)
  tab.type("Limit in MB", limit)
  tab.click("Inspect")
  tab
}

pub fn inspect_deploys(runs: [Deploy]) -> BrowserTab {
  paste = deploys(runs)
  inspect(paste.readings, restarts: paste.restarts)
}

pub fn edit_box(tab: BrowserTab, label: Str, text: Str) {
  tab.click("Edit your data")
  tab.type(label, text)
  tab.click("Inspect")
}

// Busy and quiet teeth take turns, and the floor gains 1 MB for each 1,024 requests. That makes
// 48 MB and 49,152 requests a day, up to 620 MB at 18:00 on March 3.
pub fn traffic_leak() -> Text {
  troughs = List.filled_by(11, i => F64(500 + 24 * (i / 2) + 20 * (i % 2)))
  pasted_sawtooth(troughs, List.filled_by(11, i => if i % 2 == 1 { 20_480 } else { 4096 }))
}

// The floor jumps by 100 MB, is flat until midnight on March 7, and then climbs 40 MB a day to 700.
pub fn late_leak() -> Text {
  pasted_sawtooth(ramp(12, 500, 0) + ramp(12, 600, 0) + ramp(10, 610, 10))
}

// The floor drops at 06:00 on March 3, as it would at a restart.
pub fn with_a_drop() -> Text { pasted_sawtooth(ramp(8, 500, 20) + ramp(8, 500, 10)) }

pub data Spot { x: F64, y: F64 }

// Reads the corners or the dots back from a path that the page has drawn.
pub fn spots(tab: BrowserTab, selector: Str) -> List<Spot> {
  path = tab.attribute(css(selector), "d") else panic("there is no path")
  pairs = path.replace("h0", "").replace("Z", "").replace("L", " ").replace("M", " ")
  pairs.words().list().filter_map(pair => {
    (x, y) = pair.cut(',')
    Spot { x: try x.to_float(), y: try (try y).to_float() }
  })
}

pub fn cursor_times(tab: BrowserTab) -> Text {
  times =
    ["First cursor", "Second cursor"].filter_map(name => tab.attribute(name, "aria-valuetext"))
  times.join(" to ")
}

// This is midnight UTC on December 1, 2026, in Unix seconds.
const december_1 = 1_796_083_200

// Writes a sawtooth with a trough every so many hours from then.
pub fn december(troughs: [F64], tooth: F64 = 200.0, ending: Str = "", hours: Int = 4) -> Text {
  december_sizes(teeth(troughs, tooth: tooth), ending: ending, hours: hours)
}

// Puts a peak before each trough, and one more after the last.
pub fn teeth(troughs: [F64], tooth: F64 = 200.0) -> List<F64> {
  troughs.flat_map(trough => [trough + tooth, trough]) + [(troughs.last() else 0.0) + tooth]
}

// Writes any sizes at the times of that sawtooth's readings, which are two to a tooth.
pub fn december_sizes(sizes: [F64], ending: Str = "", hours: Int = 4) -> Text {
  List
    .filled_by(sizes.size, i => "{december_1 + 1800 * hours * (i + 1)},{sizes[i]}{ending}\n")
    .join("")
}

// Gives the first run's finding for such text. `from` and `until` are hours since December 1.
pub fn pasted_finding(
  readings: Str,
  restarts: Str = "",
  from: Int = 0,
  until: Int = 99_999,
  limit: F64? = 2048.0,
) -> Finding {
  stretch = Stretch {
    from: 1000 * (december_1 + 3600 * from),
    to: 1000 * (december_1 + 3600 * until),
  }

  first_finding(parse(Paste { readings, restarts }).recording, stretch: stretch, limit: limit)
}

// Gives a finding's headline and figures on one line.
pub fn gist(finding: Finding) -> Text {
  "{summary.headline(finding)} | {summary.facts(finding).map(fact => fact.value).join(" | ")}"
}

// These hourly troughs climb for eight hours, and then stay near 695 MB.
pub fn noisy_warm_up() -> List<F64> {
  [550.0, 595.0, 615.0, 655.0, 640.0, 690.0, 675.0, 710.0, 685.0, 690.0, 695.0, 700.0, 695.0, 695.0]
}

// One run of a server that's deployed every three days. Its trough k is at an age of 4k hours,
// plus `delay`, and `count` is the number of requests beside each of its readings.
pub data Deploy { troughs: List<F64>, count: Int? = none, delay: Int = 0 }

pub fn healthy(troughs: Int = 12, count: Int? = none) -> Deploy {
  warm_up = [500.0, 580.0, 630.0, 660.0, 680.0, 690.0]
  Deploy { troughs: List.filled_by(troughs, i => warm_up.get(i) else 696.0), count }
}

pub fn leaking(troughs: Int = 12, count: Int? = none) -> Deploy {
  heights = healthy(troughs).troughs
  Deploy { troughs: List.filled_by(troughs, i => heights[i] + 10.0 * F64(i + 1)), count }
}

pub fn straight(from: F64, step: F64 = 0.0, troughs: Int = 12) -> Deploy {
  Deploy { troughs: List.filled_by(troughs, i => from + step * F64(i)) }
}

// The first restart is at midnight UTC on December 1, 2026, and the fourth is build 412.
pub fn deploys(runs: [Deploy]) -> Paste {
  var paste = Paste {}
  for i, run in runs {
    began = december_1 + 72 * 3600 * i
    paste.restarts += if i == 3 { "2026-12-10 00:00 # build 412\n" } else { "{began}\n" }
    last_peak = (run.troughs.last() else 0.0) + 200.0
    count = run.count.map(requests => ",{requests}") else ""
    for k, size in run.troughs.flat_map(trough => [trough + 200.0, trough]) + [last_peak] {
      paste.readings += "{began + 3600 * (2 * k + 2 + run.delay)},{size}{count}\n"
    }
  }

  paste
}
