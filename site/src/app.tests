import test_tabs { css, open_tab }

with test_tabs

test "the page opens on a sample, and the menu opens the others" {
  tab = open_tab("/")
  expect tab.texts(css("header p")) == ["3,025 readings over 21 days, in 3 runs. Times are in UTC."]
  expect tab.count(css("#chart .sawtooth")) == 3 and tab.count(css("#chart .restart")) == 2

  tab.click("Samples")
  tab.click("Thumbnailer")
  expect tab.count(css("#chart .sawtooth")) == 1 and tab.count(css("#chart .restart")) == 0
  expect tab.texts(css(".limit-label")) == ["Limit 1,536 MB"]
}
