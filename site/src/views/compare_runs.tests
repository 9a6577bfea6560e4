import test_tabs { BrowserTab, css, open_tab }
import ../helpers { Deploy, deploys, edit_box, healthy, inspect, inspect_deploys, leaking, spots }

with test_tabs

fn five_runs() -> List<Deploy> { [healthy(), healthy(), healthy(), leaking(), leaking()] }

fn summary(tab: BrowserTab) -> List<Text> { tab.texts(css(".summary :is(h3, li, p)")) }

fn rows(tab: BrowserTab) -> List<Text> {
  tab.texts(css("#compare-runs tbody tr > *")).chunks(6).map(cells => cells.join("|"))
}

test "the section names the deploy that began a leak, wherever the cursors are" {
  set_time_limit(120s)
  tab = inspect_deploys(five_runs())
  for key in ["end", "home", "pageup"] {
    expect rows(tab) == [
      "Run 1|Dec 1 00:00||Baseline||",
      "Run 2|Dec 4 00:00||No change|0 MB|0 MB",
      "Run 3|Dec 7 00:00||No change|0 MB|0 MB",
      "Run 4|Dec 10 00:00|build 412|Grows faster By 60 MB a day. Traffic may explain it.|+25 MB|+105 MB",
      "Run 5|Dec 13 00:00||Grows faster By 60 MB a day. Traffic may explain it.|+25 MB|+105 MB",
    ]
    expect summary(tab)[..2] == ["Worse since run 4", "Run 4 began on Dec 10 00:00: build 412"]
    tab.press_in("First cursor", key)
  }

  tab.click("Copy the findings")
  expect tab.copied()?.lines().last_items(5).join("\n") == """

    Compare runs against run 1, with times in UTC
    Worse since run 4
    - Run 4 began on Dec 10 00:00: build 412
    - Request counts don't cover both the baseline and runs 4 and 5, so traffic may explain it.
    """
}

test "another baseline changes no verdict or forecast, and lapses with the restarts" {
  set_time_limit(120s)
  tab = inspect_deploys(five_runs())
  others = css(".verdict, [role=tabpanel]")
  before = tab.texts(others)
  tab.type("Baseline", "Run 4: build 412")
  expect summary(tab)[0] == "Run 5 is no worse than run 4"
  expect rows(tab)[2] == "Run 3|Dec 7 00:00||Before the baseline||"
  expect rows(tab)[4] == "Run 5|Dec 13 00:00||No change|0 MB|0 MB"
  expect tab.texts(css(".verdict h2")) == ["A leak"] and tab.texts(others) == before

  edit_box(tab, "Restart times", deploys(five_runs()).restarts.lines()[1..].join("\n"))
  expect rows(tab)[..2]
    == ["Run 1|||Start unknown List the restart that began it.||", "Run 2|Dec 4 00:00||Baseline||"]
  expect summary(tab)[0] == "Worse since run 4" and tab.value("Baseline") == "2"
  expect tab.texts(css("[aria-label=Baseline] option"))
    == ["Run 2", "Run 3", "Run 4: build 412", "Run 5"]
}

fn set_field(tab: BrowserTab, label: Str, text: Str) {
  tab.type(label, text)
  tab.press("enter")
}

test "a chosen baseline outlasts a new limit or new counts, but not new troughs or a reload" {
  set_time_limit(240s)
  tab = inspect_deploys(five_runs())
  tab.type("Baseline", "Run 3")
  set_field(tab, "Memory limit", "2000")
  edit_box(tab, "Request counts", "2026-12-01,5\n2026-12-02,5")
  expect tab.value("Baseline") == "3"

  for change in ["clearing", "readings", "another tab", "reload"] {
    tab.type("Baseline", "Run 3")
    expect tab.value("Baseline") == "3"
    match change {
      "clearing" => {
        set_field(tab, "Smallest clearing", "50")
        set_field(tab, "Smallest clearing", "")
      }
      "readings" => edit_box(tab, "Memory readings", deploys(five_runs()[..4]).readings)
      "another tab" => set_field(open_tab("/"), "Smallest clearing", "50")
      else => tab.reload()
    }

    expect tab.value("Baseline") == "1"
  }
}

test "a skipped run says why" {
  tab = inspect_deploys([healthy(count: 100), leaking(5, count: 100), leaking(count: 200)])
  expect rows(tab)[1..] == [
    "Run 2|Dec 4 00:00||Too little overlap It has 5 of the 6 troughs that it needs at shared ages.||",
    "Run 3|Dec 7 00:00||Traffic differs It served 4,400 requests, and the baseline 2,200.|+25 MB|+105 MB",
  ]
}

test "a worse run gives its requests and the baseline's, and no caution about them" {
  set_time_limit(120s)
  tab = inspect_deploys(
    List.filled(3, healthy(count: 100)) + [leaking(count: 150), leaking(count: 100)]
  )
  expect summary(tab) == [
    "Worse since run 4",
    "Run 4 began on Dec 10 00:00: build 412",
    "At the ages compared, run 4 served 3,300 requests, and the baseline 2,200.",
  ]
  expect rows(tab)[2..] == [
    "Run 3|Dec 7 00:00||No change|0 MB|0 MB",
    "Run 4|Dec 10 00:00|build 412|Grows faster By 60 MB a day. It served 3,300 requests, and the baseline 2,200.|+25 MB|+105 MB",
    "Run 5|Dec 13 00:00||Grows faster By 60 MB a day. It served 2,200 requests, and the baseline 2,200.|+25 MB|+105 MB",
  ]
}

test "it takes two runs to show the section, and six shared troughs to compare them" {
  set_time_limit(120s)
  tab = inspect_deploys([healthy()])
  expect not tab.is_visible("Compare runs")
  both = deploys([healthy(), healthy(5)])
  edit_box(tab, "Memory readings", both.readings)
  edit_box(tab, "Restart times", both.restarts)
  expect tab.is_visible("Compare runs")
  expect summary(tab)[..2] == ["No run could be compared", "Six troughs at shared ages are needed."]
}

test "a note is shown as plain text" {
  note = "<b>fix</b> &amp; <img src=x>"
  tab = inspect(
    deploys([healthy(), leaking()]).readings,
    restarts: "2026-12-01 2026-12-04 # {note}",
  )
  expect tab.texts(css(".run-note")) == [note, note]
  expect summary(tab)[1] == "Run 2 began on Dec 4 00:00: {note}"
  expect tab.count(css("#compare-runs :is(b, img)")) == 0
}

fn with_columns_of_notes() -> BrowserTab {
  restarts = "time,reason,note\n2026-12-01 00:00,,first\n2026-12-04 00:00,OOM,fix #12"
  inspect(deploys([healthy(), leaking()]).readings, restarts: restarts, limit: "2048")
}

test "several columns of notes make one note for each run" {
  tab = with_columns_of_notes()
  expect tab.texts(css(".run-note")) == ["first", "OOM, fix #12"]
  expect summary(tab)[0] == "Worse since run 2"
}

test "the summary stays while the cursors are in a gap between two runs" {
  set_time_limit(120s)
  tab = with_columns_of_notes()

  // The sixth trough after the warm-up is the first run's last, at midnight on December 3.
  xs = spots(tab, "#chart .role-steady").map(spot => spot.x)
  (midnight, an_hour) = (xs[5], (xs[5] - xs[4]) / 4.0)
  tab.point_at(css("#chart"), midnight + 6.0 * an_hour, 200.0)
  tab.pointer_down()
  tab.point_at(css("#chart"), midnight + 18.0 * an_hour, 200.0)
  tab.pointer_up()
  expect tab.texts(css(".verdict :is(h2, p)"))
    == ["No readings here", "The cursors are in a gap between two runs."]
  expect summary(tab)[0] == "Worse since run 2"
}

test "the section fits a phone, however long a note is" {
  set_time_limit(120s)
  paste = deploys(five_runs())
  tab = inspect(paste.readings, restarts: paste.restarts.replace("412", "0123456789".repeat(30)))
  for width in [340, 800] {
    tab.resize(width, 700)
    expect not tab.overflows_horizontally(css("html"))
  }
}

test "the opening sample gives the traffic of the run that it blames" {
  set_time_limit(120s)
  served = "At the ages compared, run 3 served 7.67M requests, and the baseline 5.71M."
  tab = open_tab("/")
  expect summary(tab)[0] == "Worse since run 3"
  expect tab.texts(css(".summary li")).last() == served
  expect tab.texts(css(".doubt")) == ["That rests on one run, so it may be chance."]
  expect rows(tab)[2].contains(" a day. It served 7.67M requests, and the baseline 5.71M.|")
  tab.click("Copy the findings")
  expect tab.copied()?.contains("\n- {served}\n") == true
}
