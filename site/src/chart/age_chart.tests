import test_tabs { BrowserTab, css }
import ../helpers { Deploy, healthy, inspect, inspect_deploys, leaking, spots, straight }

with test_tabs

fn number_in(tab: BrowserTab, tick: Str, text: Str, attribute: Str) -> F64 {
  tab.attribute(css("#age-chart .{tick}", text: text), attribute)?.to_float()
    else panic("there is no such tick")
}

// Reads the dots against the chart's own axes, as hours of age and megabytes.
fn read_off(tab: BrowserTab, emphasis: Str) -> List<(Int, Int)> {
  (birth, one_day) = (number_in(tab, "age-tick", "0", "x"), number_in(tab, "age-tick", "1d", "x"))
  (low, high) = (number_in(tab, "size-tick", "500", "y"), number_in(tab, "size-tick", "600", "y"))
  spots(tab, "#age-chart .as-{emphasis} .dots").map(spot => {
    hours = 24.0 * (spot.x - birth) / (one_day - birth)

    // A tick's text is four pixels under its line.
    megabytes = 500.0 + 100.0 * (spot.y + 4.0 - low) / (high - low)
    (hours.round().to_int_clamped(), megabytes.round().to_int_clamped())
  })
}

fn by_age(run: Deploy) -> List<(Int, Int)> {
  List.filled_by(run.troughs.size, i => (4 * i + 4 + run.delay, run.troughs[i].to_int_clamped()))
}

fn readout(tab: BrowserTab) -> Text { tab.texts(css("#age-chart .readout text")).join(" | ") }

test "the counted troughs are drawn by age, with the baseline and one run highlighted" {
  set_time_limit(120s)
  late = Deploy { ..healthy(7), delay: 1 }
  jumping = Deploy { troughs: List.filled(8, 520.0) + List.filled(8, 900.0) }
  tab = inspect_deploys([healthy(), late, jumping, leaking()])
  expect read_off(tab, "baseline") == by_age(healthy())
  expect read_off(tab, "highlighted") == by_age(leaking())
  expect read_off(tab, "other") == by_age(late) + by_age(straight(520.0, troughs: 8))

  tab.type("Highlight", "Run 2")
  expect read_off(tab, "highlighted") == by_age(late)
  tab.type("Baseline", "Run 2")
  expect read_off(tab, "baseline") == by_age(late) and tab.value("Highlight") == "4"
}

test "the pointer shows a trough's own time and size" {
  set_time_limit(120s)
  tab = inspect_deploys([healthy(), straight(512.345), healthy()])
  tab.focus("Troughs by age")
  other = spots(tab, "#age-chart .as-other .dots")[2]
  tab.point_at("Troughs by age", other.x + 3.0, other.y - 3.0)
  expect readout(tab) == "512.345 MB | 2026-12-04 12:00:00 | Run 2, on line 31"

  // Run 3 is drawn over the baseline.
  shared = spots(tab, "#age-chart .as-baseline .dots")[1]
  tab.point_at("Troughs by age", shared.x, shared.y)
  expect readout(tab) == "580 MB | 2026-12-07 08:00:00 | Run 3, on line 54"
  tab.hover("Highlight")
  expect readout(tab) == ""
}

test "the keys reach every run's troughs, and stop at the ends" {
  set_time_limit(120s)
  tab = inspect_deploys([healthy(), healthy(7), leaking()])
  tab.focus("Troughs by age")
  for (key, shown) in [
    ("right", "510 MB | 2026-12-07 04:00:00 | Run 3"),
    ("left", "510 MB | 2026-12-07 04:00:00 | Run 3"),
    ("right", "600 MB | 2026-12-07 08:00:00 | Run 3"),
    ("end", "816 MB | 2026-12-09 00:00:00 | Run 3"),
    ("down", "816 MB | 2026-12-09 00:00:00 | Run 3"),
    ("up", "696 MB | 2026-12-05 04:00:00 | Run 2"),
    ("right", "696 MB | 2026-12-05 04:00:00 | Run 2"),
    ("up", "696 MB | 2026-12-02 04:00:00 | Run 1"),
    ("home", "500 MB | 2026-12-01 04:00:00 | Run 1"),
  ] {
    tab.press(key)
    expect readout(tab).cut(',').0 == shown
  }

  expect tab.texts(css("#age-chart + p")) == ["Run 1: 500 MB at 2026-12-01 04:00:00"]
  tab.press("tab")
  expect readout(tab) == ""
}

test "with no counted trough there's no chart" {
  tab = inspect("2026-03-01,500\n2026-03-03,600", restarts: "2026-03-02")
  expect tab.is_visible("No run with a listed restart has a counted trough to draw.")
}

test "a lone trough is drawn, whether it's a millisecond old or thousands of years" {
  set_time_limit(120s)
  (start, times) = each(
    ("1772323200000", ["1772323200000", "1772323200001", "1772323200002", "2026-03-03"]),
    ("1970-01-01", ["9999-12-01", "9999-12-02", "9999-12-03", "9999-12-31"]),
  )

  readings = "{times[0]},900\n{times[1]},1 B\n{times[2]},900\n{times[3]},900"
  tab = inspect(readings, restarts: "{start}\n{times[3]}")
  tab.press_in("Troughs by age", "end")
  expect readout(tab).starts_with("0.000001 MB") and tab.count(css("[d*=NaN], [d*=inf]")) == 0
  expect tab.is_visible("No run could be compared")
}
