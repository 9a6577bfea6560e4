import test_tabs { css }
import ../helpers { cursor_times, inspect, pasted_sawtooth, time_at }
import ../rules/fixtures { ramp }

with test_tabs

test "each run is listed with its own floor, and can be selected" {
  troughs = [200, 400] + ramp(8, 500, 1) + ramp(9, 758, 1) + ramp(3, 300, 10)
  tab = inspect(pasted_sawtooth(troughs), restarts: "{time_at(113)}")
  expect tab.texts(css("[role=tabpanel] tbody tr:first-child > *")).join(" | ")
    == "Run 1 | Mar 1 03:00 | 4.5 days | 18 | +300 MB | +250 MB | +4 MB | A leak"
  expect tab.texts(css("[role=tabpanel] tbody tr:last-child > *")).join(" | ")
    == "Run 2 | Mar 5 18:00 | 21 hours | 3 | 0 MB | 0 MB | No floor | Too few troughs to tell"
  tab.click("Run 1")
  expect cursor_times(tab) == "Mar 1 03:00 to Mar 5 15:00"
}

test "a trough is listed and downloaded with the very time and value that were pasted" {
  tab = inspect("time,heap\n2026-03-02,900\n2026-03-01T05:06:07.089Z,512.34567\n2026-03-01,900")
  tab.click("Troughs between the cursors")
  row = "2026-03-01 05:06:07.089,On the floor,512.34567,1,3"
  expect tab.texts(css("tbody tr > *")).join(",") == row
  tab.click("Download as CSV")
  expect tab.downloads()[0].text() == "Time (UTC),Counts as,Memory (MB),Run,Line\n{row}\n"

  tab.press_in("First cursor", "end")
  expect tab.is_visible("There are no troughs between the cursors.")
}
