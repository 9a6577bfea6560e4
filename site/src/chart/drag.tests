import test_tabs { BrowserTab, css }
import ../helpers { cursor_times, inspect, pasted_sawtooth, spots, time_at }
import ../rules/fixtures { ramp }

with test_tabs

const second_run = "Mar 3 15:00 to Mar 6 03:00"

// The first run falls by 20 MB a day, and the second rises by 40 MB a day.
fn two_runs() -> BrowserTab {
  inspect(pasted_sawtooth(ramp(10, 600, -5) + ramp(10, 500, 10)), restarts: "{time_at(62)}")
}

// Points a little to the right of a trough. The first run has nine, since its tenth never ends.
fn point_after(tab: BrowserTab, trough: Int) {
  tab.point_at(css("#chart"), spots(tab, "#chart .role-steady")[trough].x + 3.0, 200.0)
}

fn sweep(tab: BrowserTab, from: Int, to: Int) {
  point_after(tab, from)
  tab.pointer_down()
  point_after(tab, to)
}

test "the cursors begin around the latest run, and a click moves them to another" {
  tab = two_runs()
  expect cursor_times(tab) == second_run
  sweep(tab, 2, 2)
  tab.pointer_up()
  expect cursor_times(tab) == "Mar 1 03:00 to Mar 3 12:00"
  expect tab.texts(css(".value")) == ["−20 MB a day", "No forecast"]
}

test "a sweep in either direction selects the troughs under it" {
  tab = two_runs()
  (from, to) = each((10, 14), (14, 10))
  sweep(tab, from, to)
  tab.pointer_up()
  expect tab.is_visible("A floor takes 6 troughs, and this stretch has 4 to fit.")
}

test "a cursor that's dragged over a restart gets a floor on each side of it" {
  tab = two_runs()
  x = tab.attribute(css("[aria-label='First cursor'] line"), "x1")?.to_float()
    else panic("no cursor")
  tab.point_at(css("#chart"), x, 200.0)
  tab.pointer_down()
  point_after(tab, 0)
  tab.pointer_up()
  expect cursor_times(tab).ends_with("to Mar 6 03:00")
  expect tab.texts(css(".each-run button")) == ["Run 1: Falling", "Run 2: Rising"]
  expect tab.texts(css(".value"))[0] == "+40 MB a day"

  troughs = spots(tab, "#chart .role-steady")
  expect spots(tab, ".between-cursors .floor:first-child") == troughs[1..9]
  expect spots(tab, ".between-cursors .floor:last-child") == troughs[9..]
  tab.click("Run 1: Falling")
  expect tab.texts(css(".verdict h2")) == ["The floor is falling"]
}

test "Escape undoes a sweep, and the rest of it is ignored" {
  tab = two_runs()
  sweep(tab, 1, 5)
  expect cursor_times(tab) != second_run
  tab.press("escape")
  point_after(tab, 7)
  tab.pointer_up()
  expect cursor_times(tab) == second_run
}

test "a second finger is ignored, and an interrupted touch is undone" {
  tab = two_runs()
  tab.finger_down(css("#chart"), 80.0, 200.0)
  tab.finger_move(css("#chart"), 180.0, 200.0)
  swept = cursor_times(tab)
  tab.finger_down(css("#chart"), 220.0, 200.0, finger: 2)
  tab.finger_move(css("#chart"), 280.0, 200.0, finger: 2)
  expect swept != second_run and cursor_times(tab) == swept
  tab.cancel_touch()
  expect cursor_times(tab) == second_run
}

test "keys move a cursor from trough to trough, and never past the other" {
  tab = two_runs()
  tab.press_in("First cursor", "right")
  tab.press_in("First cursor", "right")
  tab.press_in("Second cursor", "left")
  tab.press_in("Second cursor", "left")
  expect cursor_times(tab) == "Mar 4 00:00 to Mar 5 18:00"
  tab.press_in("First cursor", "end")
  expect cursor_times(tab) == "Mar 5 18:00 to Mar 5 18:00"
}

test "opening other data puts the cursors around its latest run" {
  tab = two_runs()
  tab.press_in("First cursor", "home")
  tab.click("Samples")
  tab.click("Job scheduler")
  expect cursor_times(tab) == "Dec 6 12:00 to Dec 21 00:00"
}

test "a cursor stays in view and in focus, whichever key moves it out of the zoom" {
  tab = two_runs()
  for key in ["left", "down", "pagedown", "home", "right", "up", "pageup", "end"] {
    goes_back = key is "left" | "down" | "pagedown" | "home"
    (run, cursor) = if goes_back { ("Run 2", "First cursor") } else { ("Run 1", "Second cursor") }
    tab.click(run)
    tab.click("Zoom to cursors")
    tab.press_in(cursor, key)
    expect tab.count(css("#chart .cursor")) == 2 and tab.is_focused(cursor)
  }
}
