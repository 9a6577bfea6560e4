import random
import test_tabs { css, open_tab }
import ./helpers { inspect, time_at }

with test_tabs

test "the page opens on a sample, and the menu opens the others" {
  tab = open_tab("/")
  expect tab.texts(css("header p")) == ["3,025 readings over 21 days, in 3 runs. Times are in UTC."]
  expect tab.count(css("#chart .sawtooth")) == 3 and tab.count(css("#chart .restart")) == 2

  tab.click("Samples")
  tab.click("Thumbnailer")
  expect tab.count(css("#chart .sawtooth")) == 1 and tab.count(css("#chart .restart")) == 0
  expect tab.texts(css(".limit-label")) == ["Limit 1,536 MB"]
}

test "the example in README.md is a leak that reaches its limit on December 26" {
  readings = """
    time,memory_mb
    2026-12-01 00:00,700
    2026-12-01 12:00,500
    2026-12-02 00:00,720
    2026-12-02 12:00,520
    2026-12-03 00:00,740
    2026-12-03 12:00,540
    2026-12-04 00:00,760
    2026-12-04 12:00,560
    2026-12-05 00:00,780
    2026-12-05 12:00,580
    2026-12-06 00:00,800
    2026-12-06 12:00,600
    2026-12-07 00:00,820
    """

  tab = inspect(readings, limit: "1000")
  expect tab.texts(css(".verdict h2")) == ["A leak"]
  expect tab.texts(css(".value")) == ["+20 MB a day", "Can't tell", "Dec 26, 2026"]
  expect tab.count(css(".caution, main .alert")) == 0
}

test "a month of readings by the minute, each at a random point of its tooth, shows its leak" {
  set_time_limit(120s)
  var dice = random.new(1), text = ""
  for minute in 0..43_200 {
    text += "{time_at(0) + 60 * minute},{500 + minute / 144 + dice.below(300)}\n"
  }

  tab = open_tab("/")
  tab.click("Paste your data")
  tab.add_file("month.csv", "text/csv", text.bytes)
  tab.drop_files("Memory readings", ["month.csv"])
  tab.click("Inspect")
  slope = tab.texts(css(".value"))[0].cut(' ').0.to_float() else panic("there is no slope")
  expect tab.texts(css(".verdict h2")) == ["A leak"] and slope.is_near(10.0, 0.2)
  expect tab.count(css("main .alert")) == 0
}

test "a month of readings by the minute, with a deploy each day, shows which began a leak" {
  set_time_limit(120s)
  var dice = random.new(1), text = "", restarts = ""
  for minute in 0..43_200 {
    (days, age, at) = (minute / 1440, minute % 1440, time_at(0) + 60 * minute)
    if age == 0 { restarts += "{at} # build {400 + days}\n" }
    leaked = if days >= 27 { age / 16 } else { 0 }
    text += "{at},{500 + min(age, 600) / 2 + leaked + 20 * (age % 15) + dice.below(10)}\n"
  }

  tab = open_tab("/")
  tab.click("Paste your data")
  tab.add_file("month.csv", "text/csv", text.bytes)
  tab.drop_files("Memory readings", ["month.csv"])
  tab.paste("Restart times", restarts)
  tab.click("Inspect")
  expect tab.texts(css(".summary :is(h3, li)"))
    == ["Worse since run 28", "Run 28 began on Mar 28 00:00: build 427"]
}

test "odd but readable data is drawn, and gets no forecast" {
  set_time_limit(120s)
  readings = each(
    "1772323200000,1 B\n1772323200001,1 B",
    "1970-01-01,5,0\n9999-12-31,1000000000000 MB,0",
    "2026-03-01,0.001\n2026-03-03,0.002",
  )

  tab = inspect(readings, restarts: "2026-03-02\n2026-03-02", limit: "")
  tab.click("Zoom to cursors")
  tab.click("Magnify the floor")
  expect tab.is_visible("No forecast") and tab.count(css("#chart .size-tick")) > 0
  expect tab.count(css("[d*=NaN], [d*=inf]")) == 0
}

test "the page and its dialog fit a phone" {
  tab = open_tab("/")
  tab.resize(340, 700)
  expect not tab.overflows_horizontally(css("html"))
  tab.click("Paste your data")
  expect not tab.overflows_horizontally(css("dialog"))
}

test "random use never breaks the page" {
  set_time_limit(120s)
  tab = open_tab("/")
  tab.run_random_steps(60)
  expect tab.count(css("#chart")) == 1
}
