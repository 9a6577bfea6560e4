// A daily swing widens the margin of any line, and its drop can pass for a jump. It cancels out
// between a trough and the floor a day before. `run` has the floor's troughs, and the strays among
// them.
import ./floors { Floor, fewest_troughs }
import ./line { margin_of_mean }
import ./readings { day }
import ./statistics { mean }
import ./troughs { Trough, since }

// In a shorter floor, one jump or an early climb could make all the gains of its last third.
const fewest_days = 4.0

// Whether the floor's last third clearly gains on the day before, and by at least three quarters of
// the whole floor's pace.
pub fn keeps_its_daily_gain(floor: Floor, run: [Trough]) -> Bool {
  gains = daily_gains(floor, run)
  late = gains.last_items(floor.troughs.size / 3)

  // A swing can tilt the slope, and a jump adds to the gains.
  pace = min(floor.by_time.slope, mean(gains))
  late.size >= fewest_troughs
    and (late.all(gain => gain > 0.0) or mean(late) > margin_of_mean(late))
    and mean(late) >= 0.75 * pace
}

pub fn always_gains_in_a_day(floor: Floor, run: [Trough]) -> Bool {
  gains = daily_gains(floor, run)
  gains.size >= fewest_troughs and gains.all(gain => gain > 0.0)
}

// Says how far each trough after the first day is above the floor a day before. Jumps are left in,
// since a sharp swing is made of them.
fn daily_gains(floor: Floor, run: [Trough]) -> List<F64> {
  if floor.days() < fewest_days { return [] }
  troughs = since(run, floor.first().reading.at).filter(trough => trough.role() != :partial)
  floor.troughs.filter_map(it => it.megabytes() - (try height_at(troughs, it.reading.at - day)))
}

// This is on the straight line between the troughs on either side, and isn't known beside a stray.
fn height_at(troughs: [Trough], at: Int) -> F64? {
  next = troughs.partition_point(trough => trough.reading.at <= at)
  (before, after) = (try troughs.get(next - 1), try troughs.get(next))
  if before.role() == :stray or (after.role() == :stray and before.reading.at < at) { return none }
  share = F64(at - before.reading.at) / F64(after.reading.at - before.reading.at)
  before.megabytes() + share * (after.megabytes() - before.megabytes())
}
