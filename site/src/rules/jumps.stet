// Finds where the floor steps suddenly, so that a one-time jump isn't mistaken for a leak.
import ./bends { shortest_pace }
import ./statistics { median }
import ./troughs { Trough }

const shortest_plateau = 3

// This many more steps one way than the other are a habit, and no longer one-time.
const habit = 3

// This is how the floor usually moves from one trough to the next. A rise may be off by
// `tolerance` megabytes, and by `slack` times what was expected as well.
type UsualMove { per_day: F64, per_request: F64, tolerance: F64, slack: F64 = 1.0 }

// The troughs from `start` up to `end` have no sudden change among them.
type Plateau { start: Int, end: Int }

// `at` is the first trough on the new level. `megabytes` leaves out the floor's own climb.
type Step { at: Int, is_up: Bool, megabytes: F64 }

// Sets the level of each trough, and marks those that belong to no level.
pub fn mark_jumps(edit troughs: [Trough]) {
  steps = find_steps(edit troughs)
  if net_rises(steps) <= -habit and not keeps_stepping_up(troughs, steps) {
    keep_deep_clearings(edit troughs, steps)
  } else {
    set_levels(edit troughs, steps)
  }
}

// A floor that keeps stepping up is a leak that comes in lumps, so its steps stay in the trend.
fn set_levels(edit troughs: [Trough], steps: [Step]) {
  if keeps_stepping_up(troughs, steps) { return }
  for step in steps {
    for edit trough in troughs[step.at..] { trough.level += 1 }
  }
}

// A floor that keeps dropping is a second sawtooth, as minor and major collections make. The real
// floor is under that one, at the troughs that follow the drops.
fn keep_deep_clearings(edit troughs: [Trough], steps: [Step]) {
  drops = steps.filter(step => not step.is_up).map(step => step.at)
  positions = drops + after_drops_stop(drops, troughs.size)
  var deep = positions.map(at => troughs[at])
  deep_steps = find_steps(edit deep)
  set_levels(edit deep, deep_steps)
  for edit trough in troughs { trough.kind = :partial }
  for i, at in positions { troughs[at] = deep[i] }
}

// Once the drops have stopped, the troughs since then are all the floor that there is. This gives
// their positions.
fn after_drops_stop(drops: [Int], trough_count: Int) -> List<Int> {
  next = drops[drops.size - 1] + 1
  if not have_stopped(drops, trough_count) { return [] }
  List.filled_by(trough_count - next, i => next + i)
}

// Steps at these positions have stopped once the wait for the next is twice as long as any before.
fn have_stopped(positions: [Int], trough_count: Int) -> Bool {
  waited = trough_count - 1 - positions[positions.size - 1]
  waits = List.filled_by(positions.size - 1, i => positions[i + 1] - positions[i])
  waits.all(wait => waited >= 2 * wait)
}

fn keeps_stepping_up(troughs: [Trough], steps: [Step]) -> Bool {
  net_rises(steps) >= habit or net_rises(lasting_steps(troughs, steps)) >= habit
}

// The last rise may yet be given back, so the wait for the next is counted from the one before it.
pub fn is_still_stepping_up(troughs: [Trough]) -> Bool {
  var marked = troughs.list()
  lasting = lasting_steps(troughs, find_steps(edit marked))
  rises = lasting.filter(step => step.is_up).map(step => step.at)
  net_rises(lasting) >= habit and not have_stopped(rises[..rises.size - 1], troughs.size)
}

// Makes one step of each rise and the drops that follow it. What's too little for a step is carried
// on to the next.
fn lasting_steps(troughs: [Trough], steps: [Step]) -> List<Step> {
  tolerance = usual_move(troughs).tolerance
  var lasting = List<Step>(), kept = 0.0
  for i, step in steps {
    kept += step.megabytes
    if steps.get(i + 1)?.is_up == false or kept.abs() <= tolerance { continue }
    lasting.push(Step { at: step.at, is_up: kept > 0.0, megabytes: kept })
    kept = 0.0
  }

  lasting
}

fn net_rises(steps: [Step]) -> Int {
  steps.sum(step => if step.is_up { 1 } else { -1 })
}

// Compares each plateau with the next, and marks the few troughs between them as strays. A long
// steep climb is left alone, since that may be the very leak that someone is looking for.
fn find_steps(edit troughs: [Trough]) -> List<Step> {
  usual = usual_move(troughs)
  plateaus = find_plateaus(troughs, usual)
  var steps = List<Step>()
  for i in 1..plateaus.size {
    (end, start) = (plateaus[i - 1].end, plateaus[i].start)
    if start - end > max(3, troughs.size / 10) { continue }
    mark_strays(edit troughs[end..start])
    (before, after) = (troughs[end - 1], troughs[start])
    if usual.is_sudden(before, after) and stands_out(troughs, end - 1, start) {
      is_up = after.megabytes() > before.megabytes()
      steps.push(Step { at: start, is_up, megabytes: size_of_step(troughs, end - 1, start) })
    }
  }

  // It's too soon to say whether one or two odd troughs at the end are a new level.
  if plateaus.last() is some(last) and troughs.size - last.end < shortest_plateau {
    mark_strays(edit troughs[last.end..])
  }

  steps
}

fn mark_strays(edit troughs: [Trough]) {
  for edit trough in troughs { trough.kind = :stray }
}

// A jump has to be much larger than the floor's movement just before and after it.
fn stands_out(troughs: [Trough], before: Int, after: Int) -> Bool {
  nearby = max(distance(troughs, before - 2, before), distance(troughs, after, after + 2))
  distance(troughs, before, after) / F64(after - before) > nearby
}

// This is the rise beyond what the pace just before and after it would have brought.
fn size_of_step(troughs: [Trough], before: Int, after: Int) -> F64 {
  nearby = rise_between(troughs, before - 2, before) + rise_between(troughs, after, after + 2)
  rise_between(troughs, before, after) - nearby / 4.0 * F64(after - before)
}

fn rise_between(troughs: [Trough], from: Int, to: Int) -> F64 {
  troughs[to].megabytes() - troughs[from].megabytes()
}

fn distance(troughs: [Trough], from: Int, to: Int) -> F64 { rise_between(troughs, from, to).abs() }

fn find_plateaus(troughs: [Trough], usual: UsualMove) -> List<Plateau> {
  var plateaus = List<Plateau>()
  var start = 0
  for end in 1..=troughs.size {
    if end < troughs.size and not ends_plateau(troughs, end, usual) { continue }
    if end - start >= shortest_plateau { plateaus.push(Plateau { start, end }) }
    start = end
  }

  plateaus
}

fn ends_plateau(troughs: [Trough], next: Int, usual: UsualMove) -> Bool {
  if not usual.is_sudden(troughs[next - 1], troughs[next]) { return false }

  // A rise that's unusual for the run may be quite usual for the troughs around it.
  for start in max(0, next - shortest_pace)..min(next, troughs.size - shortest_pace) {
    if is_even_climb(troughs[start..=start + shortest_pace], usual.tolerance) { return false }
  }

  true
}

// Each trough takes a real share of the climb, and none is sudden at the climb's own pace.
fn is_even_climb(troughs: [Trough], tolerance: F64) -> Bool {
  usual = UsualMove { ..usual_move(troughs), tolerance, slack: 0.4 }
  for i in 1..troughs.size {
    (before, after) = (troughs[i - 1], troughs[i])
    least = 0.2 * usual.per_day.abs() * after.days_since(before)
    if after.megabytes() - before.megabytes() <= least { return false }
    if usual.is_sudden(before, after) { return false }
  }

  true
}

// Medians are used throughout, so that the jumps themselves don't count as usual.
fn usual_move(troughs: [Trough]) -> UsualMove {
  var rises = List<F64>(), per_day = List<F64>(), per_request = List<F64>()
  for i in 1..troughs.size {
    (before, after) = (troughs[i - 1], troughs[i])
    rise = after.megabytes() - before.megabytes()
    rises.push(rise)
    if after.reading.at > before.reading.at { per_day.push(rise / after.days_since(before)) }
    if after.requests_since(before) is some(count) and count > 0.0 {
      per_request.push(rise / count)
    }
  }

  usual_rise = median(rises)
  height = median(troughs.map(trough => trough.megabytes()))
  tolerance = max(7.0 * wobble_of(rises, usual_rise), max(2.0 * usual_rise.abs(), 0.01 * height))
  UsualMove { per_day: median(per_day), per_request: median(per_request), tolerance }
}

// Where a run has two paces, half of its rises are far from the usual one, but not from the next.
// That second measure is doubled, so that it seldom wins by chance.
fn wobble_of(rises: [F64], usual: F64) -> F64 {
  from_next = List.filled_by(max(0, rises.size - 1), i => (rises[i] - rises[i + 1]).abs())
  min(median(rises.map(rise => (rise - usual).abs())), 2.0 * median(from_next))
}

// A change is sudden if neither the time that passed nor the requests that came would explain it.
fn UsualMove.is_sudden(self, before: Trough, after: Trough) -> Bool {
  rise = after.megabytes() - before.megabytes()
  if @explains(rise, @per_day * after.days_since(before)) { return false }
  requests = after.requests_since(before) else return true
  not @explains(rise, @per_request * requests)
}

fn UsualMove.explains(self, rise: F64, expected: F64) -> Bool {
  (rise - expected).abs() <= @tolerance + @slack * expected.abs()
}
