// Tells a pace that goes back and forth, as it may over nights and weekends, from one that changes.
import ./bends { Bend, noise_of }
import ./statistics { median }
import ./troughs { Trough }

const fewest_turns = 5

// A spell runs from one bend to the next, and the last one is still going on. `start` and `end` are
// positions among the troughs.
type Spell { start: Int, end: Int, is_fast: Bool, per_day: F64 }

fn Spell.length(self) -> Int { @end - @start }
fn Spell.middle(self) -> Int { (@start + @end) / 2 }

pub data Swings {
  // Whatever bent the floor before this time was no part of the swings.
  under_way_at: Int,
  // This is how far the troughs of one swing typically miss a line.
  scatter: F64,
}

// A pace swings if it has turned five times, unless it has settled, or broke away at `change`.
pub fn find_swings(troughs: [Trough], bends: [Bend], change: Bend) -> Swings? {
  if count_turns(bends) < fewest_turns { return none }
  spells = spells_of(troughs, bends)

  // A swing is two whole spells.
  swings = List.filled_by(spells.size - 2, i => (spells[i].start, spells[i + 1].end))
  first = after_a_long_pace(spells, median(swings.map(((start, end)) => F64(end - start))))
  if count_turns(bends[(first else 0)..]) < fewest_turns or has_settled(spells) { return none }
  if breaks_away(spells_of(troughs, [change])[0], spells[(first else 0)..]) { return none }

  Swings {
    under_way_at: troughs[first.map(i => spells[i].middle()) else 0].reading.at,
    scatter: median(swings.map(((start, end)) => noise_of(troughs[start..=end]))),
  }
}

fn count_turns(bends: [Bend]) -> Int { bends.chunks_by(bend => bend.is_faster).size }

fn spells_of(troughs: [Trough], bends: [Bend]) -> List<Spell> {
  places = bends.map(bend => troughs.partition_point(trough => trough.reading.at < bend.at))
  List.filled_by(bends.size, i => {
    (start, end) = (places[i], places.get(i + 1) else (troughs.size - 1))
    (first, last) = (troughs[start], troughs[end])
    per_day = (last.megabytes() - first.megabytes()) / last.days_since(first)
    Spell { start, end, is_fast: bends[i].is_faster, per_day }
  })
}

// One of the last two spells has lasted twice as long as any earlier one of its kind.
fn has_settled(spells: [Spell]) -> Bool {
  earlier = spells[..spells.size - 2]
  spells.last_items(2).any(late => {
    earlier.all(spell => spell.is_fast != late.is_fast or late.length() >= 2 * spell.length())
  })
}

// Its pace is beyond those of the two swings before it. One spell alone has to be well beyond them.
fn breaks_away(latest: Spell, spells: [Spell]) -> Bool {
  before = spells.filter(spell => spell.middle() < latest.start).last_items(4)
  paces = before.map(spell => spell.per_day).sorted()
  if paces.size < 2 { return false }
  (slowest, fastest) = (paces[0], paces[paces.size - 1])
  is_alone = spells.count(spell => spell.middle() >= latest.start) <= 1
  leeway = if is_alone { (fastest - slowest) / 2.0 } else { 0.0 }
  not (slowest - leeway <= latest.per_day <= fastest + leeway)
}

// A pace that outlasted two swings was no part of them, so they begin after the last such pace.
fn after_a_long_pace(spells: [Spell], swing_length: F64) -> Int? {
  for i, spell in reverse spells {
    before = if i == 0 { spell.start } else { spells[i - 1].length() }
    if F64(before) >= 2.0 * swing_length { return i }
  }

  none
}
