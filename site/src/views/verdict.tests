import test_tabs { css }
import ../helpers {
  december, december_sizes, inspect, late_leak, noisy_warm_up, pasted_sawtooth, teeth, time_at,
  traffic_leak,
}
import ../rules/fixtures { bent, ramp, two_weeks, with_daily_swing }

with test_tabs

test "a leak in step with the requests follows traffic" {
  tab = inspect(traffic_leak(), limit: "1100")
  expect tab.texts(css(".verdict h2")) == ["A leak that follows traffic"]
  expect tab.texts(css(".value")) == ["+48 MB a day", "Traffic", "Mar 13, 2026"]
  expect tab.texts(css(".note")) == [
    "Give or take 0 MB, from 11 troughs.",
    "+1 KB a request.",
    "10 days after the last fitted trough. The peaks touch it after 5.8 days.",
  ]
}

test "an even leak under uneven requests follows time, and its date follows the limit" {
  tab = inspect(pasted_sawtooth(ramp(11, 500, 10), List.filled_by(11, i => 100 + 900 * (i % 2))))
  expect tab.texts(css(".value")) == ["+40 MB a day", "Time", "Mar 13, 2026"]
  tab.type("Memory limit", "800")
  tab.press("enter")
  expect tab.texts(css(".value"))[2] == "Mar 8, 2026"
  tab.type("Memory limit", "")
  tab.press("enter")
  expect tab.texts(css(".value"))[2] == "No forecast"
}

test "too few troughs, a level floor and a falling floor get no forecast" {
  set_time_limit(120s)
  (troughs, reason) = each(
    (ramp(5, 500, 10), "A floor takes 6 troughs, and this stretch has 5 to fit."),
    (ramp(12, 500, 0), "The slope is too slight to tell from level."),
    (ramp(12, 500, -10), "A falling floor never gets there."),
  )

  tab = inspect(pasted_sawtooth(troughs))
  expect tab.is_visible("No forecast") and tab.is_visible(reason)
}

test "the growth is divided among warm-up, jumps and the trend" {
  tab = inspect(pasted_sawtooth([200, 400] + ramp(8, 500, 1) + ramp(8, 758, 1)))
  expect tab.texts(css(".growth .number")) == ["+300 MB", "+250 MB", "+15 MB"]
  expect tab.attribute(css(".bar-trend"), "style") == "width: 5%;"
  expect tab.texts(css(".jump-label")) == ["+250 MB"]
}

test "twice the traffic halves the time left" {
  tab = inspect(traffic_leak(), limit: "1100")
  tab.type("Traffic to come", "200")
  expect tab.is_visible("At 200% of this traffic: 98.3k requests a day")
  expect tab.texts(css(".value")) == ["+48 MB a day", "Traffic", "Mar 8, 2026"]

  tab.click("Samples")
  tab.click("Checkout API")
  expect tab.value("Traffic to come") == "100"
}

test "the findings are copied with what they assume" {
  tab = inspect(traffic_leak(), limit: "1100")
  tab.type("Traffic to come", "200")
  tab.click("Copy the findings")
  expect tab.copied() == """
    Run 1, 2026-03-01 03:00:00 to 2026-03-03 21:00:00 UTC
    A leak that follows traffic
    - The floor's slope: +48 MB a day. Give or take 0 MB, from 11 troughs.
    - Growth follows: Traffic. +1 KB a request.
    - Reaches the limit: Mar 8, 2026. 5 days after the last fitted trough. The peaks touch it after 2.9 days.
    - That's for a limit of 1,100 MB and 200% of this traffic.
    """
}

test "a rough floor's forecast starts from its line, and has a wide range" {
  // The line ends at 550 MB. Its margin is 3.9 standard errors of 9.56 MB a day.
  tab = inspect(pasted_sawtooth([510, 500, 520, 530, 530, 560]), limit: "950")
  expect tab.texts(css(".value")) == ["+40 MB a day", "Can't tell", "Mar 12, 2026"]
  expect tab.is_visible("Give or take 37.3 MB, from 6 troughs.")
  expect tab.texts(css(".note"))[2]
    .starts_with("10 days after the last fitted trough (5.2 days to 148 days).")
}

test "the panel, the bars, the plots and the table agree about a late leak" {
  tab = inspect(late_leak(), limit: "1100")
  expect tab.is_visible("Measured since Mar 7 00:00, when the pace changed.")
  expect tab.texts(css(".value")) == ["+40 MB a day", "Can't tell", "Mar 19, 2026"]
  expect tab.texts(css(".growth .number")) == ["0 MB", "+100 MB", "0 MB", "+100 MB"]
  expect tab.texts(css("figcaption .figures")) == ["+40 MB a day, typical miss 0 MB"]
  expect tab.texts(css(".extent")) == ["2.5 days"]
  expect tab.texts(css("tbody tr > *"))[4..].join(" | ") == "0 MB | +100 MB | +40 MB | A leak"
}

test "a climb that's too new for a forecast isn't hidden behind an earlier, level run" {
  tab = inspect(pasted_sawtooth(ramp(24, 500, 0) + ramp(3, 550, 50)), restarts: "{time_at(62)}")
  tab.press_in("First cursor", "home")
  expect tab.texts(css(".verdict h2")) == ["Too few troughs to tell"]
  expect tab.is_visible("A floor takes 6 troughs, and the new pace has 4.")
  expect tab.is_visible("The floor has climbed 150 MB since the change. It may be a leak.")
  expect tab.is_visible("There are too few troughs to plot since the pace changed.")
}

test "a run that's all warm-up has no floor and no forecast" {
  tab = inspect(pasted_sawtooth([500, 580, 630, 660, 680, 690, 696]))
  expect tab.texts(css(".verdict h2")) == ["Still warming up"]
  expect tab.texts(css(".growth .number")) == ["+196 MB", "0 MB", "0 MB"]
  expect tab.count(css("#chart .floor, #chart .forecast")) == 0
  expect tab.is_visible("There's no floor to plot until the warm-up is over.")
}

test "a quiet weekend's caution is shown and copied" {
  caution = "With no request counts, this may be only a quiet or busy spell. Over the whole stretch the floor moved +61.9 MB a day, jumps aside."
  tab = inspect(december(two_weeks(0.0)), limit: "2048")
  expect tab.texts(css(".verdict h2")) == ["It grew, and has leveled off"]
  expect tab.texts(css(".caution")) == [caution]
  tab.click("Copy the findings")
  expect tab.copied()?.lines().last() == "- {caution}"
}

test "request counts that cover the floor take that caution away" {
  tab = inspect(december(two_weeks(0.0), ending: ",100"), limit: "2048")
  expect tab.texts(css(".verdict h2")) == ["It grew, and has leveled off"]
  expect tab.count(css(".caution")) == 0
}

test "a climb in lumps gets its own caution, unless counts cover it" {
  set_time_limit(120s)
  (ending, cautions) = each(("", 1), (",100", 0))
  lumps = List.filled_by(4, _ => (5, 0.0)).flat_map(rest => [rest, (1, 90.0)])
  tab = inspect(december(bent(lumps + [(12, 0.0)]), ending: ending))
  expect tab.texts(css(".verdict h2")) == ["It grew, and has leveled off"]
  expect tab.texts(css(".caution")).count(text => text.contains("the last week")) == cautions
}

test "a run's verdict is marked wherever it's listed without that caution" {
  readings = december(two_weeks(0.0) + ramp(12, 500.0, 0.0))
  tab = inspect(readings, restarts: "2026-12-14 03:00")
  tab.press_in("First cursor", "home")
  expect tab.texts(css(".verdict h2")) == ["The floor is level"] and tab.count(css(".caution")) == 0
  expect tab.texts(css(".each-run button:has(.unsure)")) == ["Run 1: Leveled off"]
  expect tab.texts(css("td:has(.unsure)")) == ["It grew, and has leveled off"]
  tab.click("Run 1: Leveled off")
  expect tab.count(css(".caution")) == 1
}

test "a young floor whose pace has halved is warming up, in the panel and the table" {
  readings = december(noisy_warm_up(), hours: 1)
  tab = inspect(readings, restarts: "2026-12-01 00:00", limit: "2048")
  expect tab.texts(css(".verdict h2")) == ["Still warming up"]
  expect tab.texts(css(".value")) == ["+227 MB a day", "Can't tell", "No forecast"]

  // The chart draws the whole run's floor, and the one between the cursors.
  expect tab.count(css("#chart .floor")) == 2
  expect tab.count(css("#chart .forecast, .caution, .unsure, .leak, .danger")) == 0
  expect tab.texts(css("tbody tr > *"))[4..].join(" | ")
    == "+123 MB | 0 MB | +227 MB | Still warming up"
}

test "a young leak's caution is shown and copied, and is a sign in both lists of runs" {
  set_time_limit(120s)
  caution = "It's early. The last fitted trough is only 12 hours into this run, which may still be warming up."
  readings = december(ramp(12, 510.0, 10.0) + ramp(25, 510.0, 10.0), hours: 1)
  tab = inspect(readings, restarts: "2026-12-01 00:00\n2026-12-01 12:45", limit: "2048")
  tab.press_in("First cursor", "home")
  expect tab.texts(css(".each-run button")) == ["Run 1: Rising", "Run 2: Rising"]
  expect tab.texts(css(".each-run button:has(.unsure)")) == ["Run 1: Rising"]
  expect tab.texts(css("tr:has(.unsure) .link")) == ["Run 1"]
  expect not tab.is_visible(caution)
  tab.click("Copy the findings")
  expect tab.copied()?.lines().count(line => line == "- {caution}") == 1
  tab.click("Run 1: Rising")
  expect tab.texts(css(".verdict h2")) == ["A leak"] and tab.texts(css(".caution"))[0] == caution
}

test "troughs that stop and a rising daily low are shown, copied and signed in both lists of runs" {
  set_time_limit(120s)
  stopped = "The last trough is on Dec 2 00:00, long before the readings end. The floor doesn't cover what follows."
  rising = "The daily low has risen three days running, by 30 MB a day, which may be a leak."

  // The runs begin on December 1 and 3, and have a reading every two hours.
  swung = with_daily_swing(ramp(24, 505.0, 5.0))
  first = teeth(ramp(6, 500.0, 0.0)) + ramp(11, 720.0, 20.0)
  tab = inspect(december_sizes(first + teeth(swung)), restarts: "2026-12-03 01:00", limit: "2048")
  tab.press_in("First cursor", "home")
  expect tab.texts(css(".verdict h2")) == ["The floor is level"]
    and tab.texts(css(".caution")) == [rising]
  expect tab.texts(css(".each-run button:has(.unsure)")) == ["Run 1: Level", "Run 2: Level"]
  expect tab.texts(css("tr:has(.unsure) .link")) == ["Run 1", "Run 2"]

  tab.click("Copy the findings")
  expect tab.copied() is some(text) and text.contains("- {stopped}") and text.contains("- {rising}")
  tab.click("Run 1: Level")
  expect tab.texts(css(".caution")) == [stopped]
}

test "a young leak whose troughs stop has three cautions, in order" {
  sizes = teeth(ramp(12, 510.0, 10.0)) + ramp(6, 830.0, 10.0)
  tab = inspect(december_sizes(sizes, hours: 1), restarts: "2026-12-01 00:00", limit: "2048")
  expect tab.texts(css(".verdict h2")) == ["A leak"]
  expect tab.texts(css(".value")) == ["+240 MB a day", "Can't tell", "Dec 7, 2026"]
  expect tab.texts(css(".caution")) == [
    "It's early. The last fitted trough is only 12 hours into this run, which may still be warming up.",
    "The last trough is on Dec 1 12:00, long before the readings end. The floor doesn't cover what follows.",
    "That's a long way to look ahead from 11 hours of troughs.",
  ]
}

test "a level floor is cautioned about troughs that stop, and then about its daily low" {
  swung = with_daily_swing(ramp(24, 505.0, 5.0))
  tab = inspect(december_sizes(teeth(swung) + ramp(6, 830.0, 10.0)), limit: "2048")
  expect tab.texts(css(".verdict h2")) == ["The floor is level"] and tab.is_visible("No forecast")
  expect tab.texts(css(".caution")) == [
    "The last trough is on Dec 5 00:00, long before the readings end. The floor doesn't cover what follows.",
    "The daily low has risen three days running, by 30 MB a day, which may be a leak.",
  ]
}

test "growth that was given back and climbs again has a caution, and no warning sign" {
  climb = ramp(12, 510.0, 10.0)
  tab = inspect(december(climb + climb), limit: "2048")
  expect tab.texts(css(".verdict h2")) == ["It grew, and was given back"]
  expect tab.texts(css(".value")) == ["+60 MB a day", "Can't tell", "No forecast"]
  expect tab.is_visible("Drops took back at least half of the growth.")
  expect tab.texts(css(".growth .number")) == ["0 MB", "−120 MB", "+230 MB"]
  expect tab.texts(css(".caution"))
    == ["The floor is climbing again. If no further drop comes, that's a leak."]
  expect tab.texts(css("td .status")) == ["It grew, and was given back"]
  expect tab.count(css(".unsure")) == 0
}
