import test_tabs { css, open_tab }
import ../helpers { december, inspect, pasted_sawtooth, with_a_drop }
import ../rules/fixtures { ramp }

with test_tabs

const question = "The floor drops sharply on Mar 3 06:00. Did the process restart?"

test "a restart that wasn't listed can be added, and then splits the trend" {
  tab = inspect(with_a_drop())
  expect tab.is_visible(question)
  tab.click("Yes, split the run there")
  expect not tab.is_visible(question)
  expect tab.texts(css(".value"))[0] == "+40 MB a day"
  tab.click("Edit your data")
  expect tab.value("Restart times") == "2026-03-03 06:00:00 UTC"
}

test "several drops are asked about together, and split together" {
  climb = ramp(12, 510.0, 10.0)
  both = "The floor drops sharply on Dec 3 04:00 and 1 more time. Did the process restart?"
  tab = inspect(december(climb + climb + climb), limit: "2048")
  expect tab.is_visible(both)
  tab.click("Yes, split the run there")
  expect tab.count(css("main .alert")) == 0

  // These are each run's troughs, slope and verdict.
  runs = tab.texts(css("[role=tabpanel] tbody tr > *")).chunks(8)
  expect runs.map(cells => "{cells[3]} | {cells[6]} | {cells[7]}")
    == ["12 | +60 MB | A leak", "11 | +60 MB | A leak", "11 | +60 MB | A leak"]
  expect tab.texts(css(".value")) == ["+60 MB a day", "Can't tell", "Dec 30, 2026"]
}

test "the question can be declined, but skipped lines stay in view" {
  tab = inspect(with_a_drop() + "oops\n")
  tab.click("No")
  expect not tab.is_visible(question) and tab.count(css("#chart .restart")) == 0
  expect tab.is_visible("Something was skipped on 1 line. Edit your data to see why.")
}

test "one high trough raises no question" {
  tab = inspect(pasted_sawtooth(ramp(4, 500, 0) + [680] + ramp(4, 500, 0)))
  expect tab.count(css("main .alert")) == 0
}

test "a repeated line that has a request count is one skipped line" {
  tab = inspect("2026-03-04,500,9\n2026-03-05,510,7\n2026-03-05,510,7")
  expect tab.is_visible("Something was skipped on 1 line. Edit your data to see why.")
}

test "saved data that's refused says so, until it's mended" {
  set_time_limit(120s)
  notice = "Your saved data can't be inspected as it is. Edit your data to see why."
  tab = open_tab("/")
  tab.store(
    :local,
    "own-data",
    each(
      `{"paste":{"readings":"2026-03-04,5\n2026-03-05,6","restarts":"yesterday"}}`,
      `{"paste":{"readings":"2026-03-04,5\n2026-03-05,6","restarts":"2026-03-04 05:00 Berlin"}}`,
      `{"paste":{"readings":"junk"}}`,
    ),
  )

  tab.reload()
  expect tab.is_visible(notice)
  tab.click("Edit your data")
  tab.type("Memory readings", "2026-03-04,5\n2026-03-06,6")
  tab.type("Restart times", "2026-03-05 09:00")
  tab.click("Inspect")
  expect tab.texts(css("h1")) == ["Your readings"] and not tab.is_visible(notice)
}

test "readings of 0 are skipped in saved data too" {
  zeros = [1, 3, 5, 7, 9, 11].map(date => "2026-12-{date.zero_pad(2)} 05:00,0\n")
  readings = december(List.filled_by(84, i => F64(510 + 10 * i))) + zeros.join("")
  tab = open_tab("/")
  tab.store(
    :local,
    "own-data",
    `{"paste":{"readings":"` + readings.replace("\n", `\n`) + `"},"limit":2048}`,
  )
  tab.reload()
  expect tab.is_visible("Something was skipped on 6 lines. Edit your data to see why.")
  expect tab.texts(css(".value")) == ["+60 MB a day", "Can't tell", "Dec 26, 2026"]

  tab.click("Edit your data")
  expect tab.texts(css(".problems p"))[0] == "Line 170: a size of 0 is taken for a missed reading."
  expect tab.is_visible("Also lines 173, 174, 175.") and not tab.is_disabled("Inspect")
}
