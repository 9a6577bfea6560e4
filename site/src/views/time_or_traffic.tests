import test_tabs { css }
import ../helpers { december, inspect, pasted_sawtooth, spots, traffic_leak }
import ../rules/fixtures { ramp }

with test_tabs

test "each plot has its own axis, slope and typical miss" {
  tab = inspect(traffic_leak())

  // Against time, five troughs are 8 MB above the other six, so they miss by 8 × √30 ÷ 11.
  expect tab.texts(css("figcaption .figures"))
    == ["+48 MB a day, typical miss 3.98 MB", "+1 KB a request, typical miss 0 MB"]
  expect tab.texts(css(".extent")) == ["2.5 days", "123k requests"]
  expect tab.count(css("#by-traffic .badge")) == 1 and tab.count(css("#by-time .badge")) == 0

  // The second trough comes after a tenth of the time, but a sixth of the requests and the growth.
  expect spots(tab, "#by-time .dots")[1].x == 60.0
  second = spots(tab, "#by-traffic .dots")[1]
  expect second.x == 100.0 and second.y == 166.1
}

test "a missing plot is explained" {
  tab = inspect(pasted_sawtooth(ramp(8, 500, 10)))
  expect tab.is_visible("Add request counts that cover this stretch to see it against traffic.")
  tab.press_in("First cursor", "end")
  expect tab.is_visible("There's no floor between the cursors. Move them further apart.")
}

test "a leak with no requests at all follows time, and has no plot against traffic" {
  tab = inspect(december(ramp(24, 510.0, 10.0), ending: ",0"), limit: "2048")
  expect tab.texts(css(".verdict h2")) == ["A leak that follows time"]
  expect tab.texts(css(".value")) == ["+60 MB a day", "Time", "Dec 26, 2026"]
  expect tab.is_visible("+2.5 MB an hour, busy or not.")
  expect tab.is_visible("No requests came in this stretch.") and tab.count(css("#by-traffic")) == 0
}

test "under even traffic, neither plot is the better fit" {
  tab = inspect(december(ramp(24, 510.0, 10.0), ending: ",100"), limit: "2048")
  expect tab.texts(css(".verdict h2")) == ["A leak"]
  expect tab.texts(css(".value")) == ["+60 MB a day", "Can't tell", "Dec 26, 2026"]
  expect tab.is_visible("Both fit about as well. Try a stretch with busy and quiet days.")
  expect tab.texts(css("figcaption .figures"))
    == ["+60 MB a day, typical miss 0 MB", "+51.2 KB a request, typical miss 0 MB"]
  expect tab.count(css("figure .badge")) == 0
}
