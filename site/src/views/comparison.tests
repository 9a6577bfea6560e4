import test_tabs { css }
import ../helpers { inspect, ramp, sawtooth, spots, traffic_leak }

with test_tabs

test "each plot has its own axis, slope and typical miss" {
  tab = inspect(traffic_leak())

  // Against time, five troughs are 8 MB above the other six, so they miss by 8 × √30 ÷ 11.
  expect tab.texts(css("figcaption .figures"))
    == ["+48 MB a day, typical miss 3.98 MB", "+1 KB a request, typical miss 0 MB"]
  expect tab.texts(css(".extent")) == ["2.5 days", "123k requests"]
  expect tab.count(css("#by-traffic .badge")) == 1 and tab.count(css("#by-time .badge")) == 0

  // The second trough comes after a tenth of the time, but a sixth of the requests and the growth.
  expect spots(tab, "#by-time .dots")[1].x == 60.0
  second = spots(tab, "#by-traffic .dots")[1]
  expect second.x == 100.0 and second.y == 166.1
}

test "a missing plot is explained" {
  tab = inspect(sawtooth(ramp(8, 500, 10)))
  expect tab.is_visible("Add request counts that cover this stretch to see it against traffic.")
  tab.press_in("First cursor", "end")
  expect tab.is_visible("There's no floor between the cursors. Move them further apart.")
}
