fn cells(line: Str) -> List<Text> { split_rows(line)[0].cells }

test "cells are split at tabs, semicolons, commas or spaces" {
  line = each(
    "2026-03-04 05:06,512.5,40",
    "2026-03-04 05:06, 512.5 ,40",
    "\"2026-03-04 05:06\",\"512.5\",40",
    "2026-03-04 05:06\t512.5\t40",
    "2026-03-04 05:06;512,5;40",
    "  2026-03-04 05:06   512.5 40",
  )

  expect cells(line) == ["2026-03-04 05:06", "512.5", "40"]
}

test "a zone or a unit stays with the word before it" {
  expect cells("2026-03-04 05:06 -0800 1.5 GiB 40") == ["2026-03-04 05:06 -0800", "1.5 GiB", "40"]
  expect cells("2026-03-04 05:06 PST deploy") == ["2026-03-04 05:06 PST", "deploy"]
}

test "rows keep their line numbers past blank lines and comments" {
  expect split_rows("a\r\n\r\n# note\nb\n").map(row => row.line) == [1, 4]
}

test "a line with a broken quote stays whole" { expect cells("\"a,b") == ["\"a,b"] }

test "a heading in capitals keeps its columns" {
  expect cells("TIME RSS REQS") == ["TIME", "RSS", "REQS"]
}
