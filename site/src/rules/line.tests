fn line_through(ys: [F64], new_level_at: Int = 99) -> Line {
  points =
    List.filled_by(ys.size, i => Point { x: F64(i), y: ys[i], level: Int(i >= new_level_at) })
  fit_line(points) else panic("there is no line")
}

test "a fit matches one that was worked out by hand" {
  line = line_through([1.0, 3.0, 2.0, 4.0])
  expect line.slope.is_near(0.8, 1e-9)
  expect line.heights.map(height => height.round_to(6)) == [1.3, 2.1, 2.9, 3.7]

  // The misses are -0.3, 0.9, -0.9 and 0.3, whose squares add up to 1.8.
  expect line.scatter.is_near((1.8 / 4.0).sqrt(), 1e-9)
  expect line.margin.is_near(5.4 * (1.8 / 2.0 / 5.0).sqrt(), 1e-9)
}

test "a step between levels adds nothing to the slope" {
  line = line_through([10.0, 11.0, 12.0, 513.0, 514.0, 515.0], new_level_at: 3)
  expect line.slope == 1.0 and line.scatter == 0.0
}

test "two points, or points that all have the same x, give no line" {
  expect fit_line([]) is none
  expect fit_line([Point { x: 0.0, y: 1.0 }, Point { x: 1.0, y: 2.0 }]) is none
  expect fit_line(List.filled_by(5, i => Point { x: 0.1, y: F64(i) })) is none
}

test "misses that come in streaks widen the margin" {
  streaky = line_through([1.0, 1.0, -1.0, -1.0, -1.0, -1.0, 1.0, 1.0])
  choppy = line_through([1.0, -1.0, 1.0, -1.0, -1.0, 1.0, -1.0, 1.0])
  expect streaky.scatter == choppy.scatter
  expect streaky.margin.is_near(choppy.margin * (11.0 / 5.0).sqrt(), 1e-9)
}

test "a line is only clearly closer when the gap is more than chance" {
  perfect = line_through([0.0, 1.0, 2.0, 3.0, 4.0, 5.0])
  rough = line_through([0.0, 2.0, 2.0, 4.0, 4.0, 6.0])
  rougher = line_through([0.0, 2.5, 2.0, 4.5, 4.0, 6.5])
  expect perfect.is_clearly_closer(rough)
  expect not perfect.is_clearly_closer(perfect)
  expect not rough.is_clearly_closer(rougher)
}

test "each running fit is the line through the points so far" (ys: List<u8>, new_level_at: u8) {
  points = List.filled_by(ys.size, i => {
    Point { x: F64(i * i), y: F64(ys[i]), level: Int(i >= new_level_at) }
  })

  for i, fit in running_fits(points) {
    line = fit_line(points[..=i]) else continue
    expect fit.slope.is_near(line.slope, 1e-6) and fit.height.is_near(line.heights[i], 1e-6)
    expect fit.squares.is_near(line.scatter.powi(2) * F64(i + 1), 1e-4)
    expect fit.spare_points == line.spare_points
  }
}

// The claim has the same formulas as the code, so this asks what they are for.
test "no tilt of the line, and no shift of a level, brings it closer" (
  rows: List<(u8, u16)>,
  new_level_at: u8,
) {
  points = List.filled_by(rows.size, i => {
    Point { x: F64(rows[i].0), y: F64(rows[i].1), level: Int(i >= new_level_at) }
  })

  line = fit_line(points) else return
  nudge = each(-0.1, 0.1)
  (tilt, level) = each((1.0, 9), (0.0, 0), (0.0, 1))
  var fitted = 0.0, nudged = 0.0
  for i, point in points {
    miss = point.y - line.heights[i]
    fitted += miss.powi(2)
    nudged += (miss - nudge * (tilt * point.x + F64(Int(point.level == level)))).powi(2)
    if i > 0 and point.level == points[i - 1].level {
      rise = line.heights[i] - line.heights[i - 1]
      expect rise.is_near(line.slope * (point.x - points[i - 1].x), 1e-6)
    }
  }

  expect fitted <= nudged
}
