// Finds the climb at the start of a run, while caches fill and code is compiled.
import ./bends { find_bends }
import ./fading { ends_as_close, fit_fading_curve, is_fading }
import ./floors { Floor, fewest_troughs, fit_floor, points_by_time }
import ./statistics { mean }
import ./troughs { Trough, steady_ones }

// Takes troughs off the start of the run for as long as they lie well under the line that the run
// would get with them. The jumps have to be marked first.
pub fn mark_warm_up(edit troughs: [Trough]) {
  steady = until_it_quickens(steady_ones(troughs))
  stride = max(1, steady.size / 100)
  var count = count_opening_steps(steady)
  while steady.size - count - stride >= fewest_troughs and starts_low(steady[count..]) {
    count += stride
  }

  // A short run may be all warm-up, with no floor after it to compare it with.
  if count == 0 or not is_much_steeper(steady, count) {
    if not is_fading(steady, steady.size) { return }
    count = steady.size
  }

  end = steady.get(count).map(it => Int(it.reading.at)) else (steady[count - 1].reading.at + 1)
  for edit trough in troughs {
    if trough.reading.at < end { trough.is_in_warm_up = true }
  }
}

// A run's opening is the first twentieth of its troughs. This gives the position where that ends.
pub fn end_of_opening(troughs: [Trough]) -> Int { troughs.size / 20 }

// A climb that begins after a run's opening is no part of its warm-up.
fn until_it_quickens(troughs: [Trough]) -> List<Trough> {
  bend = find_bends(troughs)
    .first_where(it => it.is_faster and it.at > troughs[end_of_opening(troughs)].reading.at)
  end = bend?.at else Int.max_value()
  troughs.filter(trough => trough.reading.at < end)
}

// A step up within a run's opening is part of its warm-up.
fn count_opening_steps(troughs: [Trough]) -> Int {
  var count = 0
  for i in 1..=end_of_opening(troughs) {
    (before, after) = (troughs[i - 1], troughs[i])
    if after.level != before.level and after.megabytes() > before.megabytes() { count = i }
  }

  count
}

fn starts_low(troughs: [Trough]) -> Bool {
  floor = fit_floor(troughs) else return false
  misses = floor.misses()
  noise = max(floor.line().scatter, 0.0002 * floor.final_height())

  // The more troughs are averaged, the less they have to miss by.
  misses[0] < -1.7 * noise
    or mean(misses[..3]) < -1.2 * noise
    or mean(misses[..max(6, misses.size / 6)]) < -0.7 * noise
}

// Without this test, a leak that happened to begin on a low trough would be given a warm-up.
fn is_much_steeper(troughs: [Trough], count: Int) -> Bool {
  rest = fit_floor(troughs[count..]) else return false
  climb = rest.line().heights[0] - troughs[0].megabytes()
  steady_climb = rest.per_day() * troughs[count].days_since(troughs[0])
  climb > 2.0 * steady_climb and climb > max(4.0 * rest.line().scatter, 0.005 * rest.final_height())
}

// A slow warm-up has no clear end, and its tail looks like a line. So this fits one curve that
// fades away to the run so far, and asks whether that follows the floor's troughs as well as its
// line does.
pub fn is_tail_of_warm_up(floor: Floor, run: [Trough]) -> Bool {
  warm = run.last_where(trough => trough.is_in_warm_up) else return false
  so_far = run.filter(trough => {
    trough.role() is :warm_up | :steady and trough.reading.at <= floor.last().reading.at
  })

  curve = fit_fading_curve(points_by_time(so_far), warm.days_since(run[0])) else return false
  ends_as_close(curve, floor.troughs, floor.line())
}
