import json
import test_tabs { BrowserTab, css, open_blank_tab, open_tab }
import ../helpers { deploys, healthy, inspect, leaking, with_a_drop }
import ../words/format

with test_tabs

const zone_field = "Restart times are in"
const berlin_log = "2026-12-01 01:00\n2026-12-04 01:00 # build 412"

// The two runs begin at midnight UTC on December 1 and 4, unless the first is moved back. Their
// times have no offset, and `cell` stands in for each size.
fn two_runs(days_back: Int = 0, cell: Str? = none) -> Text {
  deploys([healthy(), leaking()]).readings
    .lines()
    .map(line => {
      (time, size) = line.cut(',')
      second = time.to_int() else panic("it isn't a Unix time")
      moved = if second < 1_796_342_400 { second - 86_400 * days_back } else { second }
      "{format.exact_moment(1000 * moved)},{cell else size else ""}\n"
    })
    .join("")
}

fn fill_in(zone_name: Str, restarts: Str, readings: Str = two_runs()) -> BrowserTab {
  tab = open_tab("/")
  tab.click("Paste your data")
  tab.paste("Memory readings", readings)
  tab.type("Restart times", restarts)
  tab.type("Limit in MB", "2048")
  choose(tab, zone_name)
  tab
}

fn choose(tab: BrowserTab, zone_name: Str) {
  tab.type(zone_field, zone_name)
  tab.press("tab")
}

fn inspect_berlin() -> BrowserTab {
  tab = fill_in("Europe/Berlin", berlin_log)
  tab.click("Inspect")
  tab
}

fn check(tab: BrowserTab) -> Text { tab.texts(css(".zone-choice small")).join("") }
fn summary(tab: BrowserTab) -> List<Text> { tab.texts(css(".summary :is(h3, li)")) }

// Gives when each run began, and the second one's gaps.
fn starts_and_gaps(tab: BrowserTab) -> List<Text> {
  cells = tab.texts(css("#compare-runs tbody tr > *"))
  [1, 7, 10, 11].map(i => cells[i])
}

fn expect_berlin_answers(tab: BrowserTab) {
  expect summary(tab)[..2] == ["Worse since run 2", "Run 2 began on Dec 4 00:00: build 412"]
  expect starts_and_gaps(tab) == ["Dec 1 00:00", "Dec 4 00:00", "+25 MB", "+105 MB"]
}

test "a log in local time gives the runs their true ages, and stays as it was typed" {
  set_time_limit(240s)
  (zone_name, restarts) = each(
    ("Europe/Berlin", berlin_log),
    ("America/New_York", "2026-11-30 19:00\n2026-12-03 19:00 # build 412"),
    ("Australia/Adelaide", "2026-12-04 10:30 # build 412\n2026-12-01 10:30"),
  )

  tab = fill_in(zone_name, restarts)
  expect check(tab) == "The earliest restart is at 00:00 UTC on Dec 1."
  expect tab.value("Restart times") == restarts
  tab.click("Inspect")
  expect_berlin_answers(tab)
}

test "a run in summer time is compared with one in winter" {
  set_time_limit(120s)
  tab = fill_in(
    "Europe/Berlin",
    "2026-10-20 02:00\n2026-12-04 01:00",
    readings: two_runs(days_back: 42),
  )
  tab.click("Inspect")
  expect starts_and_gaps(tab) == ["Oct 20 00:00", "Dec 4 00:00", "+25 MB", "+105 MB"]
}

test "readings and counts stay in UTC" {
  set_time_limit(120s)
  tab = fill_in("Europe/Berlin", berlin_log)
  tab.paste("Request counts", two_runs(cell: "100"))
  tab.click("Inspect")
  expect summary(tab)[2]
    == "At the ages compared, run 2 served 2,200 requests, and the baseline 2,200."
  tab.click("Run 1")
  tab.click("Troughs between the cursors")
  expect tab.texts(css("[role=tabpanel] tbody tr:first-child > *"))[..3]
    == ["2026-12-01 04:00:00", "Warm-up", "500"]
}

test "the choice begins at UTC wherever the browser is, and is found by typing" {
  set_time_limit(120s)
  tab = open_blank_tab()
  tab.set_time_zone("Asia/Tokyo")
  tab.visit("/")
  tab.click("Paste your data")
  tab.type("Memory readings", "2026-12-01,2\n2026-12-09,3")
  tab.type("Restart times", "2026-12-03 19:00")
  expect tab.value(zone_field) == "UTC" and check(tab) == ""

  tab.type(zone_field, "new york")
  expect tab.texts(css("[role=option]")) == ["America/New_York"]
  expect check(tab) == "Choose a zone from the list." and tab.is_disabled("Inspect")
  tab.click(css("[role=option]"))
  expect tab.value(zone_field) == "America/New_York" and not tab.is_disabled("Inspect")
  expect check(tab) == "The earliest restart is at 00:00 UTC on Dec 4."

  tab.type("Restart times", "")
  expect check(tab) == ""
  choose(tab, "EST")
  expect tab.is_disabled("Inspect")
}

test "another zone makes the chosen baseline lapse" {
  set_time_limit(120s)
  tab = inspect_berlin()
  tab.type("Baseline", "Run 2: build 412")
  expect tab.value("Baseline") == "2"
  tab.click("Edit your data")
  choose(tab, "UTC")
  expect tab.value("Restart times") == berlin_log and check(tab) == ""
  tab.click("Inspect")
  expect starts_and_gaps(tab)[1] == "Dec 4 01:00" and tab.value("Baseline") == "1"
}

test "the zone is saved for every tab, and outlasts other readings and a sample, until it's forgotten" {
  set_time_limit(240s)
  tab = inspect_berlin()
  tab.reload()
  for shown in [tab, open_tab("/")] {
    expect_berlin_answers(shown)
    shown.click("Edit your data")
    expect shown.value(zone_field) == "Europe/Berlin"
  }

  tab.type("Memory readings", "2026-12-01,2\n2026-12-09,3")
  tab.click("Inspect")
  tab.click("Samples")
  tab.click("Checkout API")
  expect summary(tab)[1] == "Run 3 began on Dec 8 09:37."
  tab.click("Edit your data")
  expect tab.value(zone_field) == "Europe/Berlin"
  choose(tab, "Asia/Tok")
  tab.click("Forget my data")
  tab.click("Remove")
  expect tab.value(zone_field) == "UTC"
  tab.press_in(zone_field, "down")
  expect tab.texts(css("[role=option]"))[..2] == ["UTC", "Africa/Abidjan"]
}

test "a zone that's inspected in one tab reaches another, and its open dialog" {
  set_time_limit(240s)
  (first, second) = (inspect(two_runs(), restarts: berlin_log), open_tab("/"))
  first.type("Baseline", "Run 2: build 412")
  first.click("Edit your data")
  first.type("Limit in MB", "2048")
  second.click("Edit your data")
  choose(second, "Europe/Berlin")
  expect first.value(zone_field) == "UTC"
  second.click("Inspect")
  expect first.value(zone_field) == "Europe/Berlin"
  expect_berlin_answers(first)
  first.click("Inspect")
  expect_berlin_answers(second)
}

test "data that was saved before there were zones opens with UTC" {
  set_time_limit(120s)
  tab = open_tab("/")
  boxes = "\"readings\":{json.encode(two_runs())},\"restarts\":{json.encode(Text(berlin_log))}"
  tab.store(:local, "own-data", "\{\"paste\":\{{boxes}},\"limit\":2048}")
  tab.reload()
  expect starts_and_gaps(tab)[1] == "Dec 4 01:00"
  tab.click("Edit your data")
  expect tab.value(zone_field) == "UTC"
}

test "a restart that the page adds stays put, whether the zone is chosen before or after" {
  set_time_limit(120s)
  tab = fill_in(each("UTC", "Asia/Tokyo"), "", readings: with_a_drop())
  tab.click("Inspect")
  tab.click("Yes, split the run there")
  expect starts_and_gaps(tab)[1] == "Mar 3 06:00"
  tab.click("Edit your data")
  choose(tab, "America/New_York")
  expect check(tab) == "The earliest restart is at 06:00 UTC on Mar 3."
}
