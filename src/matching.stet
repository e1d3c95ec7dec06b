// Chooses the number of copies that brings a gate's average gap nearest to a railing's. One more
// copy can widen a gap, so those that keep the limit needn't be in one run, and every number is
// tried.
part proofs/matching

import ./fitting { Bays }
import ./gate { Gate }
import ./pattern { Leaf, Pattern, Tally, bays_with }
import ./section { Section }
import ./shop { Millimeters, Shop }
import ./soundness { is_sound }

// Says that there's a millimeter for each gap.
pub spec fn fits_in(bays: Tally, room: Int) -> Bool { room - bays.metal >= bays.count }

// Says that the first has the nearer average gap, or one as near with no more gaps. The averages
// and `target_gap` are brought to a common denominator.
pub spec fn matches_as_well(one: Tally, other: Tally, room: Int, target_gap: Int) -> Bool {
  opaque
  scaled_target = target_gap * one.count * other.count
  miss = ((room - one.metal) * other.count - scaled_target).abs()
  other_miss = ((room - other.metal) * one.count - scaled_target).abs()
  miss < other_miss or (miss == other_miss and one.count <= other.count)
}

// Says that no other number of copies that fits this leaf, and that is judged to keep the limit,
// matches the gap better.
pub spec fn is_nearest(
  drawn: Gate,
  section: Section,
  shop: Shop,
  leaf: Leaf,
  target_gap: Int,
) -> Bool {
  require is_sound(drawn) and section.suits(drawn)

  (chosen, width) = (bays_with(drawn, section, shop, leaf.copies), leaf.width)
  every copies: Int {
    other = bays_with(drawn, section, shop, copies)
    if copies >= 1
        and fits_in(other, width)
        and Pattern(drawn, section, shop).wide_gap(Leaf { width, copies }, shop.max_gap) is none {
      matches_as_well(chosen, other, width, target_gap)
    }
  }
}

// Copies of the section are added to `fewest`, which fills `room` with an average gap that should
// be near `target_gap`.
pub data Search { fewest: Bays, section: Bays, room: Int, target_gap: Millimeters }

pub spec fn Search.tally(self, added: Int) -> Tally {
  Tally {
    count: @fewest.count + added * @section.count,
    metal: @fewest.metal + added * @section.metal,
  }
}

pub spec fn Search.prefers(self, one: Int, other: Int) -> Bool {
  matches_as_well(@tally(one), @tally(other), @room, @target_gap)
}

fn Search.bays(self, added: Int) -> Bays { @fewest.plus(added, @section) }

// Says that adding `more` copies brings the average nearer than adding `fewer`. Nothing is
// rounded.
fn Search.is_nearer(self, more: Int, fewer: Int) -> Bool {
  proved require 0 <= fewer < more and @fewest.count > 0 and @section.count > 0
  claim result == not @prefers(fewer, more)

  (one, other) = (@bays(more), @bays(fewer))
  proof compares_misses(@tally(fewer), @tally(more), @room, @target_gap)
  (@room - one.metal - @target_gap * one.count).abs() * other.count
    < (@room - other.metal - @target_gap * other.count).abs() * one.count
}

// Returns how many copies to add for the nearest average, and on a tie the fewer. It's a number
// that leaves a millimeter for each gap and that `will_do`, or none if there's no such number.
pub fn Search.copies_to_add(self, will_do: fn(Int) -> Bool) -> Int? {
  require @fewest.count > 0 and @section.count > 0 and @section.metal >= 0
  claim if result is some(chosen) {
    chosen >= 0 and fits_in(@tally(chosen), @room) and will_do(chosen)
  }

  claim every other: Int {
    if other >= 0 and fits_in(@tally(other), @room) and will_do(other) {
      result is some(chosen) and @prefers(chosen, other)
    }
  }

  var best: Int? = none, added = 0
  while @bays(added).least_width() <= @room {
    // The best so far is at least as good as each number that's been tried and will do.
    invariant every other in 0..added {
      if will_do(other) { best is some(chosen) and @prefers(chosen, other) }
    }

    proof prefers_in_order(self, best else 0, added)
    is_better = best is not some(earlier) or @is_nearer(added, earlier)
    if is_better and will_do(added) { best = added }
    added += 1
  }

  best
}

// Returns the nearest number of copies for a leaf of this width, or none if no number keeps the
// limit.
pub fn nearest_copies(
  drawn: Gate,
  section: Section,
  shop: Shop,
  width: Int,
  target_gap: Millimeters,
) -> Int? {
  proved require is_sound(drawn) and section.suits(drawn)
  claim every copies: Int {
    other = bays_with(drawn, section, shop, copies)
    if copies >= 1
        and fits_in(other, width)
        and Pattern(drawn, section, shop).wide_gap(Leaf { width, copies }, shop.max_gap) is none {
      result is some(chosen)
        and matches_as_well(bays_with(drawn, section, shop, chosen), other, width, target_gap)
    }
  }

  pattern = Pattern(drawn, section, shop)
  search = Search { fewest: pattern.bays(1), section: pattern.section, room: width, target_gap }
  prove every copies: Int {
    search.tally(copies - 1) == bays_with(drawn, section, shop, copies)
  }

  1 + try search.copies_to_add(added => {
    pattern.wide_gap(Leaf { width, copies: 1 + added }, shop.max_gap) is none
  })
}
