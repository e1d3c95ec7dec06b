// Chooses the repeats that bring a gate's average gap nearest to a railing's. One more repeat can
// widen a gap, so those that keep the limit needn't be in one run, and every number is tried.
import ./fitting { Bays }
import ./pattern { Leaf, Pattern }
import ./problem { Problem }
import ./shop { Millimeters }

pub fn no_section_to_match() -> Problem {
  Problem { message: "matching a gap needs a marked section to repeat" }
}

// Says that the first has the nearer average gap when each fills `room`. Nothing is rounded.
fn is_nearer(one: Bays, other: Bays, room: Int, gap: Millimeters) -> Bool {
  (room - one.metal - gap * one.count).abs() * other.count
    < (room - other.metal - gap * other.count).abs() * one.count
}

// Returns how many sections to add to `fewest` for the average that's nearest to `gap`, and on a
// tie the fewer. It's one that leaves a millimeter for each gap and that `will_do`, or else none.
pub fn sections_to_add(
  fewest: Bays,
  section: Bays,
  room: Int,
  gap: Millimeters,
  will_do: fn(Int) -> Bool,
) -> Int? {
  var best: Int? = none, added = 0
  loop {
    bays = fewest.plus(added, section)
    if bays.least_width() > room { return best }
    is_better =
      best is not some(earlier) or is_nearer(bays, fewest.plus(earlier, section), room, gap)
    if is_better and will_do(added) { best = added }
    added += 1
  }
}

// Returns the nearest repeats for a leaf of this width, or none if no number keeps the limit.
pub fn nearest_copies(pattern: Pattern, width: Int, gap: Millimeters, limit: Int) -> Int? {
  1 + try sections_to_add(pattern.bays(1), pattern.section, width, gap, added => {
    pattern.wide_gap(Leaf { width, copies: 1 + added }, limit) is none
  })
}
