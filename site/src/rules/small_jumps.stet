// Finds jumps that are too small to stand out from one trough to the next. They still tilt a line,
// and so would pass for a slow leak.
import ./bends { find_bends, typical_noise }
import ./floors { Floor, fit_floor, least_move }
import ./statistics { mean }
import ./troughs { Trough, steady_ones }

// This many troughs on each side of a jump are averaged.
const window = 6

// A third would make a staircase, which belongs in the trend.
const most_small_jumps = 2

// Each pace is searched by itself, since a step would bring a line closer to a bent floor too.
pub fn mark_small_jumps(edit troughs: [Trough]) {
  steady = steady_ones(troughs)
  var bends = find_bends(steady)
  if bends.last()?.is_faster == false and is_straight_but_for_steps(steady) { bends.clear() }
  for pace in steady.chunks_by(
    trough => bends.partition_point(bend => bend.at <= trough.reading.at)
  ) {
    for at in find_small_jumps(pace) { begin_level(edit troughs, at) }
  }
}

// Noise can blur a small step until it looks like a short climb.
fn is_straight_but_for_steps(troughs: [Trough]) -> Bool {
  var stepped = troughs.list()
  for at in find_small_jumps(troughs) { begin_level(edit stepped, at) }
  floor = fit_floor(stepped) else return false
  noise = typical_noise(troughs)
  floor.misses().all(miss => miss.abs() < 4.0 * noise)
}

fn find_small_jumps(troughs: [Trough]) -> List<Int> {
  var steady = troughs.list()
  var times = List<Int>()
  while find_small_jump(steady) is some(at) {
    if times.size == most_small_jumps { return [] }
    times.push(at)
    begin_level(edit steady, at)
  }

  times
}

fn begin_level(edit troughs: [Trough], at: Int) {
  for edit trough in troughs {
    if trough.reading.at >= at { trough.level += 1 }
  }
}

// Tries a step where the misses shift the most, and gives its time if the troughs bear it out.
fn find_small_jump(troughs: [Trough]) -> Int? {
  plain = try fit_floor(troughs)
  misses = plain.misses()
  places = List.filled_by(max(0, troughs.size - 2 * window + 1), i => window + i)
  place = try places.max_by(i => shift_at(misses, i).abs())
  at = troughs[place].reading.at

  var split = troughs.list()
  begin_level(edit split, at)
  stepped = try fit_floor(split)
  if stepped.line().is_clearly_closer(plain.line()) and is_sharp(stepped, place) {
    at
  } else {
    none
  }
}

// A step also brings a line closer to a smooth curve, but then the troughs don't step with it.
fn is_sharp(floor: Floor, place: Int) -> Bool {
  at = floor.troughs[place].reading.at
  size = floor.jumps().filter(jump => jump.after.at == at).sum(jump => jump.megabytes.abs())

  // Noise alone often makes what looks like a step in a short climb.
  is_climbing = floor.per_day() > floor.margin_per_day()
  times = if is_climbing { 3.0 + 60.0 / F64(floor.line().spare_points) } else { 3.0 }
  size > max(times * floor.line().scatter, least_move * floor.final_height())
    and shift_at(floor.misses(), place).abs() < 0.4 * size
}

fn shift_at(misses: [F64], place: Int) -> F64 {
  mean(misses[place..place + window]) - mean(misses[place - window..place])
}
