// Chooses the widths and copies of two unequal leaves, so that their gaps match. One more copy
// can move the split, and so widen a gap. So every total is tried, without building its leaves.
import ./fitting { Bays, CopyChoice, cannot_close }
import ./gate { Gate }
import ./matching { fits_in, Search, matches_as_well }
import ./pattern { Leaf, Pattern, Tally, bays_with }
import ./problem { Place }
import ./section { Section }
import ./shop { Shop }
import ./soundness { is_sound }
import ./spacing { air_before }

// Says that each leaf's average gap is between the same two whole millimeters.
pub spec fn shares_air(left: Tally, left_width: Int, right: Tally, right_width: Int) -> Bool {
  (left_air, right_air) = (left_width - left.metal, right_width - right.metal)
  left.count > 0 and right.count > 0 and {
    least = (left_air + right_air).floor_div(left.count + right.count)
    least * left.count <= left_air <= (least + 1) * left.count
      and least * right.count <= right_air <= (least + 1) * right.count
  }
}

// Rounding a share to a whole millimeter never takes it past another whole millimeter.
proof fn rounds_share(air: Int, left: Int, right: Int, share: Int) {
  spec gaps = left + right
  spec least = air.floor_div(max(gaps, 1))

  require left > 0 and right > 0 and share == (2 * air * left + gaps).floor_div(2 * gaps)

  claim least * left <= share <= (least + 1) * left
  claim least * right <= air - share <= (least + 1) * right

  // Only the odd millimeters are rounded, and neither leaf gets more of them than it has gaps.
  odd = air - least * gaps
  extra = share - least * left
  prove 0 <= odd < gaps
  prove 2 * gaps * extra <= 2 * odd * left + gaps < 2 * gaps * (extra + 1)
}

// The left leaf's width, when the air is shared by the leaves' numbers of gaps.
fn left_width(left: Bays, right: Bays, room: Int) -> Int {
  require left.count > 0 and right.count > 0
  claim shares_air(
    Tally { count: left.count, metal: left.metal },
    result,
    Tally { count: right.count, metal: right.metal },
    room - result,
  )

  air = room - left.metal - right.metal
  share = air_before(left.count, air, left.count + right.count)
  proof rounds_share(air, left.count, right.count, share)
  left.metal + share
}

// Returns how many of `total` copies bring the left leaf nearest to `target_left`, or on a tie the
// fewer.
fn left_copies(pattern: Pattern, total: Int, room: Int, target_left: Int) -> Int {
  require total >= 2
  claim 1 <= result < total

  // Each copy widens the left leaf, so this finds the first that the next one doesn't improve on.
  var low = 1, high = total - 1
  while low < high {
    middle = (low + high) / 2
    narrower = left_width(pattern.bays(middle), pattern.bays(total - middle), room)
    wider = left_width(pattern.bays(middle + 1), pattern.bays(total - middle - 1), room)
    if target_left - narrower <= wider - target_left { high = middle } else { low = middle + 1 }
  }

  low
}

fn leaves_of(pattern: Pattern, total: Int, room: Int, target_left: Int) -> (Leaf, Leaf) {
  copies = left_copies(pattern, total, room, target_left)
  width = left_width(pattern.bays(copies), pattern.bays(total - copies), room)
  (Leaf { width, copies }, Leaf { width: room - width, copies: total - copies })
}

fn wide_gap_in(pattern: Pattern, leaves: (Leaf, Leaf), limit: Int) -> Place? {
  pattern.wide_gap(leaves.0, limit) else pattern.wide_gap(leaves.1, limit)
}

// The gaps and uprights of both leaves, which are the same however the total is split.
spec fn both_with(drawn: Gate, section: Section, shop: Shop, total: Int) -> Tally {
  require section.last < drawn.columns.size

  (one, other) = (bays_with(drawn, section, shop, 1), bays_with(drawn, section, shop, total - 1))
  Tally { count: one.count + other.count, metal: one.metal + other.metal }
}

// `room` is what the two leaves have to add up to. It has to be enough for one copy in each. Of the
// totals that keep the limit, this takes the one that `choice` asks for.
pub fn split(
  drawn: Gate,
  section: Section,
  shop: Shop,
  room: Int,
  target_left: Int,
  choice: CopyChoice,
) -> (Leaf, Leaf) {
  proved require is_sound(drawn) and section.suits(drawn) and choice is not :exactly(_)
  claim if succeeds {
    result.0.copies >= 1 and result.1.copies >= 1 and result.0.width + result.1.width == room
  }

  claim if succeeds {
    (one, other) = result
    shares_air(
      bays_with(drawn, section, shop, one.copies),
      one.width,
      bays_with(drawn, section, shop, other.copies),
      other.width,
    )
  }

  // No other total that fits, and whose split is judged to keep the limit, matches the gap better.
  claim if succeeds and choice is :nearest(target_gap) {
    chosen = both_with(drawn, section, shop, result.0.copies + result.1.copies)
    pattern = Pattern(drawn, section, shop)
    every total: Int {
      other = both_with(drawn, section, shop, total)
      if total >= 2
          and fits_in(other, room)
          and wide_gap_in(pattern, leaves_of(pattern, total, room, target_left), shop.max_gap)
            is none {
        matches_as_well(chosen, other, room, target_gap)
      }
    }
  }

  pattern = Pattern(drawn, section, shop)
  fewest = pattern.bays(1).plus(1, pattern.bays(1))
  if choice is :nearest(target_gap) {
    search = Search { fewest, section: pattern.section, room, target_gap }
    prove every total: Int {
      search.tally(total - 2) == both_with(drawn, section, shop, total)
    }

    nearest = search.copies_to_add(added => {
      wide_gap_in(pattern, leaves_of(pattern, 2 + added, room, target_left), shop.max_gap) is none
    })

    // If no total keeps the limit, the loop below says what's in the way.
    if nearest is some(added) { return leaves_of(pattern, 2 + added, room, target_left) }
  }

  var total = 2
  loop {
    leaves = leaves_of(pattern, total, room, target_left)
    place = wide_gap_in(pattern, leaves, shop.max_gap) else return leaves
    total += 1
    if fewest.plus(total - 2, pattern.section).least_width() > room {
      fail cannot_close(place, shop.max_gap)
    }
  }
}
