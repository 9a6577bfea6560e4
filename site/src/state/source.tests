import test_tabs { css, open_tab }
import ../helpers { edit_box, inspect, pasted_sawtooth, time_at }
import ../rules/fixtures { ramp }

with test_tabs

test "own data and its limit outlast a reload and a look at a sample" {
  readings = pasted_sawtooth(ramp(8, 500, 10))
  tab = inspect(readings)
  tab.type("Memory limit", "900")
  tab.click("Samples")
  tab.click("Ledger")
  tab.type("Memory limit", "5000")
  tab.click("Samples")
  tab.click("Back to your readings")
  expect tab.value("Memory limit") == "900"

  tab.reload()
  expect tab.texts(css("h1")) == ["Your readings"]
  tab.click("Edit your data")
  expect tab.value("Memory readings") == readings and tab.value("Limit in MB") == "900"
}

test "forgotten data is gone from the page, the dialog and the browser" {
  tab = inspect(pasted_sawtooth(ramp(8, 500, 10)))
  expect tab.stored(:local, "own-data") is not none
  tab.click("Edit your data")
  tab.click("Forget my data")
  tab.click("Remove")
  expect tab.value("Memory readings") == "" and tab.stored(:local, "own-data") is none
  tab.click("Close")
  expect tab.has_text(css("h1"), "Checkout API") and tab.is_visible("Paste your data")
}

test "data that's too large to save can still be inspected" {
  tab = open_tab("/")
  tab.set_storage_full(true)
  tab.click("Paste your data")
  tab.paste("Memory readings", pasted_sawtooth(ramp(8, 500, 10)))
  tab.click("Inspect")
  expect tab.texts(css(".value"))[0] == "+40 MB a day"
}

test "saved data with no readings is passed over" {
  tab = open_tab("/")
  tab.store(:local, "own-data", `{"paste":{"readings":"junk"}}`)
  tab.reload()
  expect tab.has_text(css("h1"), "Checkout API")
}

test "a limit that's set in one tab doesn't undo what was entered in another" {
  set_time_limit(120s)
  (first, second) = (inspect(pasted_sawtooth(ramp(8, 500, 10))), open_tab("/"))
  edit_box(second, "Restart times", "2026-03-02 01:00")
  first.type("Memory limit", "900")
  first.press("enter")
  second.reload()
  second.click("Edit your data")
  expect second.value("Restart times") == "2026-03-02 01:00"
}

const fields: List<Text> = ["Memory limit", "Smallest clearing", "Restart times"]

test "whichever two fields are changed in two tabs, both changes are kept" {
  set_time_limit(120s)
  tabs = [inspect(pasted_sawtooth(ramp(8, 500, 10))), open_tab("/")]
  var latest = Map<Text, Text>(), number = time_at(0)
  for one in fields {
    for other in fields {
      for i, field in [one, other] {
        number += 1
        latest[field] = "{number}"
        if field == "Restart times" {
          edit_box(tabs[i], field, "{number}")
        } else {
          tabs[i].type(field, "{number}")
          tabs[i].press("enter")
        }

        stored = tabs[i].stored(:local, "own-data") else panic("nothing is saved")
        expect latest.all((_, text) => stored.contains(text))
      }
    }
  }
}

test "data that's forgotten in one tab can't be saved again by another" {
  set_time_limit(120s)
  (first, second) = (inspect(pasted_sawtooth(ramp(8, 500, 10))), open_tab("/"))
  second.click("Edit your data")
  second.click("Forget my data")
  second.click("Remove")
  first.type("Memory limit", "900")
  first.press("enter")
  expect first.stored(:local, "own-data") is none and first.has_text(css("h1"), "Checkout API")
}
