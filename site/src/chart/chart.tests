import test_tabs { BrowserTab, css }
import ../helpers { inspect, late_leak, pasted_sawtooth, spots, time_at, traffic_leak }
import ../rules/fixtures { ramp }

with test_tabs

fn number_in(tab: BrowserTab, target: Str, attribute: Str) -> F64 {
  tab.attribute(target, attribute)?.to_float() else panic("there is no such number")
}

// Reads a path against the chart's own axes, as hours since March 1 and megabytes.
fn read_off(tab: BrowserTab, selector: Str) -> List<(Int, Int)> {
  march_2 = number_in(tab, css(".time-tick", text: "Mar 2"), "x")
  march_3 = number_in(tab, css(".time-tick", text: "Mar 3"), "x")
  limit = tab.value("Memory limit").to_float() else panic("there is no limit")
  limit_y = number_in(tab, css("#chart .limit"), "y1")
  spots(tab, selector).map(spot => {
    hours = 24.0 + 24.0 * (spot.x - march_2) / (march_3 - march_2)
    megabytes = limit * (plot_bottom - spot.y) / (plot_bottom - limit_y)
    (hours.round().to_int_clamped(), megabytes.round().to_int_clamped())
  })
}

test "troughs are drawn at their readings, and the floor at its fit" {
  tab = inspect(pasted_sawtooth([510, 500, 520, 530, 530, 560]), limit: "600")
  expect read_off(tab, "#chart .sawtooth")[..3] == [(3, 710), (6, 510), (9, 700)]
  expect read_off(tab, "#chart .role-steady")
    == [(6, 510), (12, 500), (18, 520), (24, 530), (30, 530), (36, 560)]
  expect read_off(tab, ".between-cursors .floor")
    == [(6, 500), (12, 510), (18, 520), (24, 530), (30, 540), (36, 550)]
}

test "the forecast runs from the end of the floor to the limit" {
  tab = inspect(traffic_leak(), limit: "668")
  expect read_off(tab, "#chart .forecast") == [(66, 620), (90, 668)]
  expect tab.texts(css(".crossing-label")) == ["Mar 4"]

  // The busiest tooth has 20,480 requests in six hours.
  expect tab.texts(css(".busiest")) == ["56.9"]
}

test "a late leak's floor is drawn from where it began, and an earlier jump stays marked" {
  tab = inspect(late_leak(), limit: "740")
  expect read_off(tab, ".between-cursors .floor")
    == List.filled_by(11, i => (144 + 6 * i, 600 + 10 * i))
  expect read_off(tab, "#chart .forecast") == [(204, 700), (228, 740)]
  expect read_off(tab, "#chart .jump") == [(72, 500), (78, 600)]
}

test "a forecast isn't drawn past its run's restart" {
  tab = inspect(pasted_sawtooth(ramp(12, 500, 12)), restarts: "{time_at(52)}")
  expect tab.count(css("#chart .forecast")) == 0
  tab.press_in("First cursor", "home")
  expect read_off(tab, "#chart .forecast") == [(48, 584), (52, 592)]
}

test "zooming shows the troughs between the cursors, until all is shown or other data is opened" {
  tab = inspect(pasted_sawtooth(ramp(20, 500, 0)))
  tab.press_in("Second cursor", "pagedown")
  tab.click("Zoom to cursors")
  tab.click("Zoom to cursors")
  expect read_off(tab, "#chart .role-steady").map(spot => F64(spot.0)) == ramp(11, 6, 6)
  tab.click("Show all")
  expect spots(tab, "#chart .role-steady").size == 20

  tab.type("Earliest shown", "500")
  expect spots(tab, "#chart .role-steady").size == 10
  tab.click("Samples")
  tab.click("Ledger")
  expect tab.is_disabled("Show all")
}

test "magnifying the floor fits the sizes to the troughs" {
  tab = inspect(pasted_sawtooth(ramp(11, 500, 10)))
  tab.click("Magnify the floor")
  expect tab.texts(css("#chart .size-tick")) == ["500", "520", "540", "560", "580", "600"]
  expect tab.texts(css(".limit-label")) == ["Limit 1,000 MB ↑"]
}

test "pointing near a trough or a peak shows the reading that it is" {
  tab = inspect(pasted_sawtooth(ramp(11, 500, 10)))
  readings = spots(tab, "#chart .sawtooth")
  tab.point_at(css("#chart"), readings[5].x + 3.0, 100.0)
  expect tab.texts(css(".readout text")) == ["520 MB", "2026-03-01 18:00:00", "Trough on line 6"]
  tab.point_at(css("#chart"), readings[6].x, 100.0)
  expect tab.texts(css(".readout text")) == ["730 MB", "2026-03-01 21:00:00", "Reading on line 7"]
  tab.hover("Samples")
  expect tab.count(css(".readout")) == 0
}

test "warm-up, strays and restarts are drawn where they are" {
  troughs = [200, 400] + ramp(6, 500, 0) + [600] + ramp(5, 500, 0)
  tab = inspect(pasted_sawtooth(troughs), restarts: "{time_at(83)}")
  expect read_off(tab, "#chart .role-warm_up") == [(6, 200), (12, 400)]
  expect read_off(tab, "#chart .role-stray") == [(54, 600)]

  // The last two troughs are at 72 and 78 hours.
  last = spots(tab, "#chart .role-steady").reversed()
  restart_x = last[0].x + (last[0].x - last[1].x) * 5.0 / 6.0
  expect number_in(tab, css("#chart .restart"), "x1").is_near(restart_x, 0.3)
}

test "the keys show a trough or any other reading, as the pointer does" {
  tab = inspect(pasted_sawtooth(ramp(200, 500, 10)))
  tab.press_in("First cursor", "right")
  expect tab.texts(css(".readout text")) == ["500 MB", "2026-03-01 06:00:00", "Trough on line 2"]
  tab.press_in("First cursor", "shift+right")
  expect tab.texts(css(".readout text")) == ["710 MB", "2026-03-01 09:00:00", "Reading on line 3"]
  tab.press_in("First cursor", "shift+left")
  expect tab.texts(css(".readout text"))[2] == "Trough on line 2"
  tab.focus("Samples")
  expect tab.count(css(".readout")) == 0
}
