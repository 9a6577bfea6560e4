import random
import test_tabs { css, open_tab }
import ./helpers { inspect, time_at }

with test_tabs

test "the page opens on a sample, and the menu opens the others" {
  tab = open_tab("/")
  expect tab.texts(css("header p")) == ["3,025 readings over 21 days, in 3 runs. Times are in UTC."]
  expect tab.count(css("#chart .sawtooth")) == 3 and tab.count(css("#chart .restart")) == 2

  tab.click("Samples")
  tab.click("Thumbnailer")
  expect tab.count(css("#chart .sawtooth")) == 1 and tab.count(css("#chart .restart")) == 0
  expect tab.texts(css(".limit-label")) == ["Limit 1,536 MB"]
}

test "a month of readings by the minute, each at a random point of its tooth, shows its leak" {
  set_time_limit(120s)
  var dice = random.new(1), text = ""
  for minute in 0..43_200 {
    text += "{time_at(0) + 60 * minute},{500 + minute / 144 + dice.below(300)}\n"
  }

  tab = open_tab("/")
  tab.click("Paste your data")
  tab.add_file("month.csv", "text/csv", text.bytes)
  tab.drop_files("Memory readings", ["month.csv"])
  tab.click("Inspect")
  slope = tab.texts(css(".value"))[0].cut(' ').0.to_float() else panic("there is no slope")
  expect tab.texts(css(".verdict h2")) == ["A leak"] and slope.is_near(10.0, 0.2)
  expect tab.count(css("main .alert")) == 0
}
