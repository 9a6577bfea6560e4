import test_tabs { css }
import ../helpers { inspect, pasted_sawtooth, spots }
import ../rules/fixtures { ramp }

with test_tabs

test "the smallest clearing decides which falls leave a trough" {
  tab = inspect(pasted_sawtooth(ramp(8, 500, 10)))
  tab.type("Smallest clearing", "201")
  tab.press("enter")
  expect spots(tab, "#chart .role-steady").is_empty() and tab.is_visible("No forecast")
  tab.type("Smallest clearing", "")
  tab.press("enter")
  expect spots(tab, "#chart .role-steady").size == 8
}

test "a limit that isn't a size is refused, and the old one stays" {
  tab = inspect(pasted_sawtooth(ramp(8, 500, 10)))
  for text in ["0", "-5", "lots"] {
    tab.type("Memory limit", text)
    tab.press("tab")
    expect tab.is_visible("Memory limit: This isn't valid.")
    expect tab.value("Memory limit") == "1000" and tab.is_visible("Limit 1,000 MB")
  }
}
