import test_tabs { BrowserTab, css, open_tab }
import ../helpers { december, inspect, pasted_sawtooth, time_at, with_a_drop }
import ../rules/fixtures { ramp }
import ../input/paste { Paste }

with test_tabs

test "pasted readings and restarts are inspected" {
  tab = inspect(pasted_sawtooth(ramp(12, 500, 10)), restarts: "{time_at(40)}")
  expect tab.texts(css("h1")) == ["Your readings"]
  expect tab.is_visible("25 readings over 3 days, in 2 runs. Times are in UTC.")
  expect tab.value("Memory limit") == "1000"
}

test "the dialog says what it understood, and follows a change of unit" {
  tab = open_tab("/")
  tab.click("Paste your data")
  expect tab.is_disabled("Inspect")
  tab.type("Memory readings", "2026-03-01,2\noops,4\n2026-03-02,3")
  tab.type("Request counts", "2026-03-01,7")
  tab.type("Memory is in", "GB")
  expect tab.is_visible("2 readings over 24 hours, up to 3,072 MB. 1 request count and 0 restarts.")
  expect tab.texts(css(".problems p")) == ["Line 2: “oops” isn't a time."]
  expect not tab.is_disabled("Inspect")
}

test "a restart that can't be read has to be mended first" {
  tab = open_tab("/")
  tab.click("Paste your data")
  tab.type("Memory readings", "2026-03-01,2\n2026-03-02,3")
  tab.type("Restart times", "Tuesday at 4")
  expect tab.is_visible("Mend 1 line, or a trend might be fitted across a restart.")
  tab.press_in("Limit in MB", "enter")
  expect tab.is_disabled("Inspect")
}

test "a half-filled dialog keeps its text when it's closed, and changes nothing" {
  tab = open_tab("/")
  tab.click("Paste your data")
  tab.type("Memory readings", "2026-03-01,2")
  tab.press("escape")
  expect tab.has_text(css("h1"), "Checkout API")
  tab.click("Paste your data")
  expect tab.value("Memory readings") == "2026-03-01,2"
}

test "a dropped file fills its box, unless it isn't text" {
  tab = open_tab("/")
  tab.click("Paste your data")
  tab.add_file("heap.csv", "text/csv", "2026-03-01,2".bytes)
  tab.add_file("heap.bin", "application/octet-stream", [255, 0, 200])
  tab.drop_files("Memory readings", ["heap.csv"])
  tab.drop_files("Memory readings", ["heap.bin"])
  expect tab.value("Memory readings") == "2026-03-01,2"
  expect tab.is_visible("That file isn't UTF-8 text.")
}

test "splitting a run keeps what's been typed in the closed dialog" {
  tab = inspect(with_a_drop())
  tab.click("Edit your data")
  tab.type("Request counts", "2026-03-02 01:00,5")
  tab.type("Restart times", "2026-03-01 13:00")
  tab.click("Close")
  tab.click("Yes, split the run there")
  tab.click("Edit your data")
  expect tab.value("Request counts") == "2026-03-02 01:00,5"
  expect tab.value("Restart times") == "2026-03-01 13:00\n2026-03-03 06:00:00 UTC"
}

test "a dialog that's open doesn't undo what another tab saves meanwhile" {
  set_time_limit(120s)
  (first, second) = (inspect(with_a_drop()), open_tab("/"))
  first.click("Edit your data")
  first.type("Request counts", "2026-03-02 01:00,5")
  second.click("Yes, split the run there")
  first.click("Inspect")
  second.click("Edit your data")
  expect second.value("Request counts") == "2026-03-02 01:00,5"
  expect second.value("Restart times") == "2026-03-03 06:00:00 UTC"
}

test "the hint and the message say to put # before a note, and that mends the line" {
  tab = open_tab("/")
  tab.click("Paste your data")
  expect tab.is_visible("One on each line, if there were any. Put # before a note.")
  tab.type("Memory readings", "2026-12-01,2\n2026-12-09,3")
  tab.type("Restart times", "2026-12-08 05:00 build 1796500000")
  expect tab.is_disabled("Inspect")
    and tab.texts(css(".problems p")) == [
      "Line 1: “build” isn't a time. Write a time like 2026-12-03 14:21+01:00, and put # before a note.",
    ]

  tab.type("Restart times", "2026-12-08 05:00 # build 1796500000")
  expect tab.is_visible("2 readings over 8 days, up to 3 MB. 0 request counts and 1 restart.")
  expect not tab.is_disabled("Inspect")
}

// The troughs are 510, 520… 740 MB, as bare numbers of GB.
fn in_gigabytes() -> Text {
  december(List.filled_by(24, i => F64(510 + 10 * i) / 1024.0), tooth: 200.0 / 1024.0)
}

// These are the same troughs in MB, with teeth of only 50.
fn another_server() -> Text {
  "time,heap_mb\n" + december(List.filled_by(24, i => F64(510 + 10 * i)), tooth: 50.0)
}

fn set_clearing(tab: BrowserTab, megabytes: Str) {
  tab.type("Smallest clearing", megabytes)
  tab.press("enter")
}

fn with_choices() -> BrowserTab {
  tab = open_tab("/")
  tab.click("Paste your data")
  tab.paste("Memory readings", in_gigabytes())
  tab.type("Restart times", "2026-11-30 12:00")
  tab.type("Limit in MB", "2048")
  tab.type("Memory is in", "GB")
  tab.type("Each count is", "a running total")
  tab.click("Inspect")
  set_clearing(tab, "150")
  tab
}

fn choices(tab: BrowserTab) -> List<Text> {
  ["Memory is in", "Each count is"].map(label => tab.value(label))
}

test "choices outlast a new last line, and not a new first reading" {
  set_time_limit(120s)
  tab = with_choices()
  tab.click("Edit your data")
  tab.type("Memory readings", in_gigabytes() + "2026-12-05 03:00,0.95")
  expect choices(tab) == ["gigabytes", "running_total"]
  tab.click("Inspect")
  expect tab.value("Smallest clearing") == "150" and tab.texts(css(".value"))[0] == "+60 MB a day"

  tab.click("Edit your data")
  tab.type("Memory readings", "")
  tab.paste("Memory readings", another_server())
  expect choices(tab) == ["megabytes", "per_row"]
  expect tab.value("Restart times") == "2026-11-30 12:00"
  tab.click("Inspect")
  expect tab.value("Smallest clearing") == "" and tab.value("Memory limit") == "2048"
  expect tab.texts(css(".verdict h2")) == ["A leak"]
  expect tab.texts(css(".value"))[0] == "+60 MB a day"
  expect tab.is_visible("Give or take 0 MB, from 24 troughs.")
}

test "a file resets the choices too, and only those that are made for it stand" {
  set_time_limit(120s)
  tab = with_choices()
  tab.click("Edit your data")
  tab.add_file("heap.csv", "text/csv", another_server().bytes)
  tab.drop_files("Memory readings", ["heap.csv"])
  expect choices(tab) == ["megabytes", "per_row"]
  tab.type("Memory is in", "KB")

  // The old readings are still open, so this is a choice for them.
  tab.click("Close")
  set_clearing(tab, "120")
  tab.click("Edit your data")
  tab.click("Inspect")
  tab.reload()
  expect tab.value("Smallest clearing") == ""
  tab.click("Edit your data")
  expect choices(tab) == ["kilobytes", "per_row"]
}

test "the bad lines after the first three are listed by number" {
  problems = List.filled_by(22, i => Problem { part: :readings, line: i + 4, message: "" })
  expect list_lines(problems[..1]) == "Also line 4."
  expect list_lines(problems[..20]).ends_with(" 22, 23.")
  expect list_lines(problems).ends_with(" 22, 23 and 2 more.")
}

test "under a heading, the dialog names the columns that it read" {
  tab = open_tab("/")
  tab.click("Paste your data")
  rows = "2026-03-04,1538,510,7\n2026-03-05,1528,520,9"
  tab.type("Memory readings", rows)
  expect tab.count(css(".columns-read")) == 0
  tab.type("Memory readings", "time,mem_unused,mem_used,hits\n{rows}")
  expect tab.is_visible("Memory is read from “mem_used”, and requests from “hits”.")
}

test "it names just the columns that were read, wherever the counts are" {
  (readings, requests, expected) = each(
    ("time,heap_size,heap_used", "", "Memory is read from “heap_used”."),
    (
      "time,heap,hits",
      "time,errors,calls",
      "Memory is read from “heap”, and requests from “calls”.",
    ),
    ("time,heap,hits", "2026-03-04,7", "Memory is read from “heap”."),
    ("2026-03-04,500,7", "time,value", "Requests are read from “value”."),
    ("time,hits", "", "Memory is read from column 3, and requests from “hits”."),
  )

  expect columns_read(parse(Paste { readings, requests })) == expected
}
