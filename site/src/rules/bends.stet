// Finds where the floor plainly changes pace. It cuts the troughs into straight pieces, and keeps
// the cuts at which the lines on either side part by far more than the noise.
import ./clearings { find_clearings }
import ./floors { fewest_troughs, least_move, points_by_time, points_by_traffic }
import ./line { Fit, Point, running_fits }
import ./statistics { median }
import ./swings { Swings, find_swings }
import ./troughs { Trough }

// A pace has to last for this many troughs after the one where it begins.
pub const shortest_pace = 3

// A change is plain if the lines part by this many times the noise.
const plain = 7.0

// The trough at this time ends one pace and begins the next.
pub data Bend { at: Int, is_faster: Bool }

// These are the lines on either side of the trough at `place`, and `reach` is the shorter's length.
type Corner { place: Int, before: Fit, after: Fit, reach: F64 }

// Swings add to the noise as it's usually measured, which can hide some of their own turns. So
// they're counted by a finer measure.
type Gauge = usual | fine

// It's at a trough that has three more on each side.
spec fn is_well_inside(bend: Bend, troughs: [Trough]) -> Bool {
  any place in 3..troughs.size - 3 { troughs[place].reading.at == bend.at }
}

pub fn find_bends(troughs: [Trough]) -> List<Bend> {
  claim every bend in result { is_well_inside(bend, troughs) }

  if troughs.size <= 2 * shortest_pace { return [] }

  // A change has to move the floor by a thousandth, as any slope does.
  least_noise = least_move * troughs[troughs.size - 1].megabytes() / plain
  noise = max(typical_noise(troughs), least_noise)
  bends = bends_clear_of(troughs, noise)
  if bends.is_empty() { return bends }

  // A daily or weekly rhythm bends the floor over and over, and counts as noise.
  rhythm = max(noise, noise_of_waves(troughs))
  turns = bends_clear_of(troughs, max(Gauge.fine.noise(troughs), least_noise), :fine)
  if find_swings(troughs, turns, bends[bends.size - 1]) is some(swings) {
    return bends_beyond(swings, troughs, bends, rhythm)
  }

  if rhythm <= noise { return bends }
  larger = bends_clear_of(troughs, rhythm)

  // If a slowing counts, so does whatever follows it, or a climb that resumed would seem stopped.
  last = larger.last() else return larger
  if last.is_faster { larger } else { larger + bends.filter(bend => bend.at > last.at) }
}

// These three tell waves from noise, and were found by trial. Noise can fall most of its height in
// one drop, while a wave's height is more than this many of its sharpest.
const drops_in_a_wave = 2.5

// A wave sinks by at least this share of the deepest fall.
const least_wave_depth = 0.6

// It sinks for so long that no more than this many such falls would fit in the floor.
const most_falls = 16

// A floor comes in waves if it never drops sharply, and has twice sunk for a good while. Its noise
// is then half of their height.
fn noise_of_waves(troughs: [Trough]) -> F64 {
  var top = troughs[0].reading, height = 0.0, sharpest_drop = 0.0
  for i in 1..troughs.size {
    now = troughs[i].megabytes()
    if now > top.megabytes { top = troughs[i].reading }
    height = max(height, top.megabytes - now)
    sharpest_drop = max(sharpest_drop, troughs[i - 1].megabytes() - now)
  }

  if drops_in_a_wave * sharpest_drop >= height { return 0.0 }

  // The top is added so that a fall which is still going on counts too.
  falls = find_clearings(troughs.map(trough => trough.reading) + [top], least_wave_depth * height)
  long_falls = falls.count(fall => most_falls * (fall.low - fall.peak) >= troughs.size)
  if long_falls >= 2 { height / 2.0 } else { 0.0 }
}

// Keeps the bends from before the swings, and finds any that are large even beside them.
fn bends_beyond(swings: Swings, troughs: [Trough], bends: [Bend], noise: F64) -> List<Bend> {
  // The sides of a swing part by up to ten times its scatter, so that has to count for more.
  larger = bends_clear_of(troughs, max(noise, 2.5 * swings.scatter))
  from = swings.under_way_at
  bends.filter(bend => bend.at < from) + larger.filter(bend => bend.at >= from)
}

// Works back from the end, and compares each piece with all that follows it up to the next bend.
// So the treads of a staircase make one climb.
fn bends_clear_of(troughs: [Trough], noise: F64, gauge: Gauge = :usual) -> List<Bend> {
  claim every bend in result { is_well_inside(bend, troughs) }

  starts = piece_starts(troughs, noise, gauge)
  var bends = List<Bend>()
  var end = troughs.size
  for i in reverse 1..starts.size {
    start = max(0, min(starts[i - 1], starts[i] - shortest_pace))
    corner = best_corner_near(troughs[start..end], starts[i] - start) else continue
    if not corner.is_bend(noise) { continue }
    end = start + corner.place + 1
    is_faster = corner.after.slope > corner.before.slope
    bends.push(Bend { at: troughs[end - 1].reading.at, is_faster })
  }

  bends.reversed()
}

// A few troughs say little about their noise, so they have to clear it by more. This is shared out
// among their spare points, which makes 13 times the noise for seven troughs, and 8 for 27. It was
// found by trial.
const extra_for_few = 24.0

// This is the rule for a change of pace.
fn Corner.is_bend(self, noise: F64) -> Bool {
  times = plain + extra_for_few / F64(max(1, @before.spare_points + @after.spare_points))
  if @parting() <= times * max(noise, max(@before.noise(), @after.noise())) { return false }

  // A pace that's too new for a floor would cost a leak its forecast, so it has to differ more.
  is_too_new = @after.spare_points + 2 < fewest_troughs
  @turn() >= (if is_too_new { 0.75 } else { 0.25 }) * @steepest()
}

fn Corner.steepest(self) -> F64 { max(@before.slope.abs(), @after.slope.abs()) }
fn Corner.turn(self) -> F64 { (@after.slope - @before.slope).abs() }
fn Corner.parting(self) -> F64 { @turn() * @reach }
fn Corner.gap(self) -> F64 { (@after.height - @before.height).abs() }
fn Corner.squares(self) -> F64 { @before.squares + @after.squares }

// A cut may be a few troughs off, so this looks for where the two lines fit best and also meet.
// A pace that begins with a jump is measured from after the jump.
fn best_corner_near(troughs: [Trough], cut: Int) -> Corner? {
  claim if result is some(corner) { 3 <= corner.place < troughs.size - 3 }

  near = corners(troughs).filter(corner => {
    shortest_pace <= corner.place < troughs.size - shortest_pace
      and (corner.place - cut).abs() <= shortest_pace
  })

  near.min_by(corner => {
    is_before_jump = troughs[corner.place].level != troughs[corner.place + shortest_pace].level
    (is_before_jump, corner.squares() + 0.5 * corner.gap().powi(2))
  })
}

// A rhythm takes five turns, so this many cuts are plenty to find one in, and more only take time.
const enough_fine_cuts = 32

// With this many troughs, `typical_noise` has four parts to choose among. Both of these numbers
// were found by trial.
const fewest_for_own_noise = 16

// Cuts where two lines fit best, and goes on cutting each side until it's straight.
fn piece_starts(troughs: [Trough], least_noise: F64, gauge: Gauge) -> List<Int> {
  var starts: List<Int> = [0]
  var pieces: List<(Int, Int, F64)> = [(0, troughs.size, least_noise)]
  while pieces.pop() is some((start, end, noise_around)) {
    // The latest pieces are cut first, so it's the oldest turns that go uncounted.
    if gauge == :fine and starts.count(cut => cut >= end) >= enough_fine_cuts { break }
    piece = troughs[start..end]

    // A piece may be noisier than the rest, but in a short one the bends would pass for noise.
    is_short = piece.size < fewest_for_own_noise
    noise = if is_short { noise_around } else { max(noise_around, gauge.noise(piece)) }
    cuts = corners(piece).filter(corner => corner.parting() + corner.gap() > plain * noise)
    cut = start + (cuts.min_by(corner => corner.squares()) else continue).place
    starts.push(cut)
    pieces.extend([(start, cut + 1, noise), (cut, end, noise)])
  }

  starts.sorted()
}

// Gives a corner for each trough but the first and the last.
fn corners(troughs: [Trough]) -> List<Corner> {
  by_time = corners_along(points_by_time(troughs))
  by_traffic = corners_along(points_by_traffic(troughs))
  if by_traffic.size < by_time.size { return by_time }
  List.filled_by(by_time.size, i => straighter(by_time[i], by_traffic[i]))
}

// A quiet weekend bends a floor against time, and not against traffic, or the other way about. So
// the straighter of the two counts, unless it fits much worse.
fn straighter(one: Corner, other: Corner) -> Corner {
  (mild, sharp) = if one.parting() <= other.parting() { (one, other) } else { (other, one) }
  if mild.squares() > 2.0 * sharp.squares() + 1e-4 { sharp } else { mild }
}

fn corners_along(points: [Point]) -> List<Corner> {
  (forward, backward) = (running_fits(points), running_fits(points.reversed()))
  last = points.size - 1
  List.filled_by(max(0, points.size - 2), i => {
    place = i + 1
    reach = min(points[place].x - points[0].x, points[last].x - points[place].x)
    Corner { place, before: forward[place], after: backward[last - place], reach }
  })
}

// The fine measure stops at a third of the usual one, since swings that are fainter still make no
// bends, and could be very many.
fn Gauge.noise(self, troughs: [Trough]) -> F64 {
  usual = typical_noise(troughs)
  if self == :usual { usual } else { min(usual, max(usual / 3.0, jitter_of(troughs))) }
}

// This many samples give a steady median, at a cost that doesn't grow with the floor. It was found
// by trial.
const jitter_samples = 15

// Measures the noise in samples that are too short to hold a swing. They are spread evenly from the
// first trough to the last.
fn jitter_of(troughs: [Trough]) -> F64 {
  length = shortest_pace + 1
  median(List.filled_by(jitter_samples, i => {
    start = (troughs.size - length) * i / (jitter_samples - 1)
    noise_of(troughs[start..start + length])
  }))
}

// This is the middle one of up to seven parts, so that those with a bend in them don't count. In
// case most have one, it's at most twice the lower quartile.
pub fn typical_noise(troughs: [Trough]) -> F64 {
  // Seven troughs have room for a bend, but only for two parts if those share the middle one.
  if troughs.size == 2 * shortest_pace + 1 {
    return min(noise_of(troughs[..=shortest_pace]), noise_of(troughs[shortest_pace..]))
  }

  parts = (troughs.size / (shortest_pace + 1)).clamp(1, 7)
  noises = List.filled_by(parts, i => {
    noise_of(troughs[troughs.size * i / parts..troughs.size * (i + 1) / parts])
  })

  sorted = noises.sorted()
  min(sorted[(parts - 1) / 2], 2.0 * sorted[parts / 4])
}

// Measures how far troughs miss one line, against time or traffic, whichever fits better.
pub fn noise_of(troughs: [Trough]) -> F64 {
  last = troughs.size - 1
  by_time = running_fits(points_by_time(troughs))[last].noise()
  min(by_time, running_fits(points_by_traffic(troughs)).get(last)?.noise() else by_time)
}
