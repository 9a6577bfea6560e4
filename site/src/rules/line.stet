// Fits a straight line that is allowed to step up or down between levels.
import ./statistics { average, mean }

// Neighbors with the same `level` lie on the same piece of the line.
pub data Point { x: F64, y: F64, level: Int = 0 }

pub data Line {
  slope: F64,
  // The true slope is very likely to be within this distance of `slope`.
  margin: F64,
  // This is the root mean square of the points' distances from the line.
  scatter: F64,
  // This is the height of the line at each point.
  heights: List<F64>,
  // This counts the points beyond those that it takes to fix the line.
  spare_points: Int,
}

// Least squares, with one slope for all levels and an offset for each, so that a step between
// levels adds nothing to the slope. It's none if the points can't show both a slope and its error.
pub fn fit_line(points: [Point]) -> Line? {
  claim if result is some(line) { is_least_squares(line, points) }

  centered = center_each_level(points)
  spare_points = points.size - 1 - count_levels(points)
  spread = centered.sum(point => point.x * point.x)
  if spare_points < 1 or not (spread > 1e-12) { return none }

  slope = centered.sum(point => point.x * point.y) / spread
  misses = centered.map(point => point.y - slope * point.x)
  prove identical(misses, from_level_means(points).map(it => it.y - slope * it.x))
  squares = misses.sum(miss => miss * miss)
  standard_error = (squares / F64(spare_points) / spread).sqrt()
  Line {
    slope,
    margin: errors_to_be_sure(spare_points) * standard_error * wander_factor(misses),
    scatter: (squares / F64(points.size)).sqrt(),
    heights: List.filled_by(points.size, i => points[i].y - misses[i]),
    spare_points,
  }
}

// These are the textbook formulas, with the same roundings as the code.
pub spec fn is_least_squares(line: Line, points: [Point]) -> Bool {
  opaque

  if points.size > Size.max_items() { return false }
  offsets = from_level_means(points)
  if offsets.size != points.size { return false }
  spread = offsets.sum(it => it.x * it.x)
  misses = offsets.map(it => it.y - line.slope * it.x)
  squares = misses.sum(miss => miss * miss)
  standard_error = (squares / F64(line.spare_points) / spread).sqrt()
  identical(line.slope, offsets.sum(it => it.x * it.y) / spread)
    and identical(line.scatter, (squares / F64(points.size)).sqrt())
    and line.spare_points == points.size - 1 - points.chunks_by(point => point.level).size
    and line.spare_points >= 1
    and identical(
      line.margin,
      (2.4 + 6.0 / F64(line.spare_points)) * standard_error * wander_factor(misses),
    )
    and line.heights.size == points.size
    and every i, point in points { identical(line.heights[i], point.y - misses[i]) }
}

spec fn from_level_means(points: [Point]) -> [Point] {
  points.chunks_by(point => point.level).flat_map(level => from_mean(level))
}

spec fn from_mean(points: [Point]) -> [Point] {
  (x, y) = (average(points.map(point => point.x)), average(points.map(point => point.y)))
  points.map(point => Point { x: point.x - x, y: point.y - y })
}

// Whether this line fits the same points more closely than chance would explain.
pub fn Line.is_clearly_closer(self, other: Line) -> Bool {
  // The small constant keeps rounding errors from deciding between two perfect fits.
  ratio = other.scatter / (@scatter + 1e-4)
  evidence = (ratio * ratio - 1.0) * F64(@spare_points)
  ratio >= 1.15 and evidence > errors_to_be_sure(@spare_points).powi(2)
}

// Moves each level of the points that this line was fitted to, so that the line runs straight from
// zero.
pub fn Line.without_steps(self, points: [Point]) -> List<Point> {
  List.filled_by(points.size, i => {
    Point { x: points[i].x, y: @slope * points[i].x + points[i].y - @heights[i] }
  })
}

// This is the least-squares slope of points on one level, however close together they are.
pub fn slope_of(points: [Point]) -> F64 {
  centered = center(points)
  centered.sum(point => point.x * point.y) / centered.sum(point => point.x * point.x)
}

// The true mean is very likely to be within this distance of theirs, as with a slope's margin.
pub fn margin_of_mean(values: [F64]) -> F64 {
  require values.size >= 2

  (middle, spare_points) = (mean(values), values.size - 1)
  misses = values.map(value => value - middle)
  standard_error = (mean(misses.map(miss => miss * miss)) / F64(spare_points)).sqrt()
  errors_to_be_sure(spare_points) * standard_error * wander_factor(misses)
}

fn count_levels(points: [Point]) -> Int { points.chunks_by(point => point.level).size }

fn center_each_level(points: [Point]) -> List<Point> {
  claim identical(result, from_level_means(points)) and result.size == points.size

  levels = points.chunks_by(point => point.level)
  var centered = List<Point>()
  for i, level in levels {
    invariant identical(centered, levels[..i].flat_map(it => from_mean(it)))
    invariant centered.size == levels[..i].flat_map(it => it).size

    centered.append(center(level))
  }

  centered
}

fn center(points: [Point]) -> List<Point> {
  claim identical(result, from_mean(points))

  (xs, ys) = (points.map(point => point.x), points.map(point => point.y))
  (x, y) = (mean(xs), mean(ys))
  points.map(point => Point { x: point.x - x, y: point.y - y })
}

// This is close to Student's t for 98% confidence, from three spare points up.
fn errors_to_be_sure(spare_points: Int) -> F64 { 2.4 + 6.0 / F64(spare_points) }

// When each miss resembles the one before, the points are wandering, and they say less about the
// slope than their number suggests. This is the usual correction for lag-one autocorrelation.
fn wander_factor(misses: [F64]) -> F64 {
  // It never narrows a margin.
  claim not (result < 1.0)

  squares = misses.sum(miss => miss * miss)
  if squares == 0.0 { return 1.0 }
  var products = 0.0
  for i in 1..misses.size { products += misses[i - 1] * misses[i] }
  likeness = (products / squares).clamp(0.0, 0.95)
  ((1.0 + likeness) / (1.0 - likeness)).sqrt()
}

// `height` is the line's at its last point, and `squares` adds up the squares of the misses.
pub data Fit { slope: F64, height: F64, squares: F64, spare_points: Int }

// Unlike a line's scatter, this allows for how closely a line can hug a few points by chance.
pub fn Fit.noise(self) -> F64 { (@squares / F64(max(1, @spare_points))).sqrt() }

// Fits the first point, the first two and so on, as `fit_line` would, but all in one pass.
pub fn running_fits(points: [Point]) -> List<Fit> {
  var fits = List<Fit>()

  // The means are those of the latest level, and the sums of products cover all the levels.
  var levels = 0, count = 0.0, mean_x = 0.0, mean_y = 0.0, xx = 0.0, xy = 0.0, yy = 0.0
  for i, point in points {
    if i == 0 or point.level != points[i - 1].level {
      (levels, count, mean_x, mean_y) = (levels + 1, 0.0, point.x, point.y)
    }

    (dx, dy) = (point.x - mean_x, point.y - mean_y)
    count += 1.0
    mean_x += dx / count
    mean_y += dy / count
    xx += dx * (point.x - mean_x)
    xy += dx * (point.y - mean_y)
    yy += dy * (point.y - mean_y)
    slope = if xx > 1e-12 { xy / xx } else { 0.0 }
    fits.push(Fit {
      slope,
      height: mean_y + slope * (point.x - mean_x),
      squares: max(0.0, yy - slope * xy),
      spare_points: i - levels,
    })
  }

  fits
}
