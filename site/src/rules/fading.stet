// Tells a climb that is dying away from one that will go on.
import ./bends { shortest_pace }
import ./floors { fewest_troughs, fit_floor, points_by_time, points_by_traffic }
import ./line { Line, Point, fit_line }
import ./statistics { mean }
import ./troughs { Trough }

// Whether a climb is plainly dying away. `latest` counts its troughs since the pace last changed.
// One curve may not suit the whole of a long climb, so its second half is tried too.
pub fn is_fading(troughs: [Trough], latest: Int) -> Bool {
  if troughs.size < fewest_troughs { return false }
  climb = once_under_way(troughs)
  slows_enough_to_fade(climb)
    and (fades_along_a_curve(climb, latest) or fades_along_a_curve(climb[climb.size / 2..], latest))
}

fn fades_along_a_curve(climb: [Trough], latest: Int) -> Bool {
  if not slows_enough_to_fade(climb) { return false }
  whole = fit_floor(climb) else return false
  (points, days) = (points_by_time(climb), whole.days() / 2.0)
  curve = fit_fading_curve(points, days) else return false
  if not (curve.slope < 0.0 and 3.0 * curve.scatter < whole.line().scatter) { return false }

  // A climb that ends in a straight line isn't fading. A few troughs often line up by chance, so
  // the line is given less credit than usual.
  count = min(latest, points.size / 2 + 1)
  var ending = fit_line(points.last_items(count)) else return false
  ending.spare_points -= 1
  ends_as_close(curve, climb.last_items(count), ending)
    and not hides_a_leak(points, points, curve, days)
    and not hides_a_leak(points, points_by_traffic(climb), curve, days)
}

// This only says that a curve is worth trying, at any age. The halves share the middle trough, or
// the middle two, and each is fitted with its own steps. A young floor's `slows_by_half` decides a
// verdict by itself, and takes other halves, so the two can disagree.
fn slows_enough_to_fade(climb: [Trough]) -> Bool {
  if climb.size < fewest_troughs { return false }
  half = climb.size / 2 + 1
  early = fit_line(points_by_time(climb[..half])) else return false
  late = fit_line(points_by_time(climb.last_items(half))) else return false
  early.slope > 0.0 and late.slope < 0.5 * early.slope
}

// A climb's start is only known to within a few troughs, so this skips any that are still flat.
fn once_under_way(climb: [Trough]) -> [Trough] {
  count = 1 + min(shortest_pace, climb.size - fewest_troughs)
  rises = List.filled_by(count, i => climb[i + 1].megabytes() - climb[i].megabytes())
  start = rises.find_where(rise => rises.all(other => 10.0 * rise >= other)) else 0
  climb[start..]
}

// A climb may fade to a steady leak. The curve then fits better with the final pace taken out.
// `driver` has the same troughs as `points`, against what the leak would follow.
fn hides_a_leak(points: [Point], driver: [Point], curve: Line, warm_up_days: F64) -> Bool {
  if driver.size < points.size { return false }
  leak = fit_line(driver.last_items(max(shortest_pace + 1, points.size / 4))) else return false
  rest = List.filled_by(points.size, i => Point {
    ..points[i],
    y: points[i].y - leak.slope * driver[i].x,
  })

  leak.slope > leak.margin
    and fit_fading_curve(rest, warm_up_days) is some(other)
    and other.is_clearly_closer(curve)
}

// Whether a curve follows its last troughs about as well as their own line does.
pub fn ends_as_close(curve: Line, last: [Trough], line: Line) -> Bool {
  heights = curve.heights.last_items(last.size)
  squares = List.filled_by(heights.size, i => (last[i].megabytes() - heights[i]).powi(2))
  not line.is_clearly_closer(Line { ..curve, scatter: mean(squares).sqrt() })
}

// Tries half-lives from twice the warm-up's length down to a twentieth of it, and closes in on the
// best, since a smooth climb would otherwise miss the curve by more than it misses a line.
pub fn fit_fading_curve(points: [Point], warm_up_days: F64) -> Line? {
  (shortest, longest) = (warm_up_days / 20.0, 2.0 * warm_up_days)
  var best = warm_up_days / 3.0
  for ratio in [1.3, 1.04, 1.006, 1.001] {
    half_lives = List.filled_by(15, i => (best * ratio.powi(i - 7)).clamp(shortest, longest))
    best = try half_lives.min_by(days => fit_curve(points, days)?.scatter else F64.infinity())
  }

  fit_curve(points, best)
}

fn fit_curve(points: [Point], half_life: F64) -> Line? {
  fit_line(points.map(point => Point { ..point, x: (-point.x / half_life).exp2() }))
}
