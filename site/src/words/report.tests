import ../helpers { december, pasted_finding }
import ../rules/fixtures { bent }

test "the report says from when the figures are measured" {
  (heights, since) = each(
    (bent([(47, 0.0), (36, 10.0)]), "Dec 9 00:00, when the pace changed"),
    (bent([(71, 0.0), (12, 50.0)]), "Dec 13 00:00, when the pace changed"),
    (bent([(41, 0.0), (42, 10.0)]), "Dec 8 00:00, when the pace changed"),
    (bent([(59, 1.0), (24, 11.0)]), "Dec 11 00:00, when the pace changed"),
    (bent([(47, 0.0), (18, 10.0), (18, 0.0)]), "Dec 12 00:00, when the pace changed"),
    (bent([(1, 200.0), (1, 100.0), (30, 2.0)]), "Dec 1 12:00, after the opening climb"),
  )

  expect report([pasted_finding(december(heights))], 100).lines()[2] == "Measured since {since}."
}
