// In a run's first day, the readings often can't tell a warm-up from a leak.
import ./floors { Floor, points_by_time }
import ./line { slope_of }
import ./readings { day }
import ./runs { Run }

// A floor is young if its last trough's age is under a day. This gives that age in milliseconds.
pub fn age_if_young(floor: Floor, run: Run) -> Int? {
  age = floor.last().reading.at - (run.started_at else run.start())
  if age < day { age } else { none }
}

// Whether the later half of a rising floor has under half the slope of the earlier. The halves
// share the middle trough, if there is one, and the whole floor's steps are taken out first. Those
// aren't the halves of `slows_enough_to_fade` in fading.stet, which only leads on to fitting a
// curve.
pub fn slows_by_half(floor: Floor) -> Bool {
  points = floor.by_time.without_steps(points_by_time(floor.troughs))
  half = points.size.ceil_div(2)
  (earlier, later) = (slope_of(points[..half]), slope_of(points.last_items(half)))

  // A billionth of the floor's slope keeps a rounding error from breaking an exact tie.
  later < 0.5 * earlier - 1e-9 * floor.by_time.slope
}
