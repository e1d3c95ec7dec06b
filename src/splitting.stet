// Chooses the widths and repeats of two unequal leaves, so that their gaps match. One more repeat
// can move the split, and so widen a gap. So every total is tried, without building its leaves.
import ./fitting {
  Bays, all_bays, bays_in, cannot_close, column_widths, metal_in, section_bays, widest,
}
import ./gaps { gaps_of }
import ./gate { Gate }
import ./problem { Place }
import ./section { Section }
import ./shop { Shop }
import ./soundness { is_sound }
import ./spacing { Span, air_before }

pub data Leaf { width: Int, copies: Int }

// A leaf's number of gaps, and the width of its uprights.
pub spec data Tally { count: Int, metal: Int }

pub spec fn bays_with(drawn: Gate, section: Section, shop: Shop, copies: Int) -> Tally {
  require section.last < drawn.columns.size

  Tally {
    count: drawn.columns.size - 1 + section.shift(copies - 1),
    metal: metal_in(drawn.columns, shop)
      + (copies - 1) * metal_in(drawn.columns[section.first..section.last], shop),
  }
}

// Says that each leaf's average gap is between the same two whole millimeters.
pub spec fn shares_air(left: Tally, left_width: Int, right: Tally, right_width: Int) -> Bool {
  (left_air, right_air) = (left_width - left.metal, right_width - right.metal)
  left.count > 0 and right.count > 0 and {
    least = (left_air + right_air).floor_div(left.count + right.count)
    least * left.count <= left_air <= (least + 1) * left.count
      and least * right.count <= right_air <= (least + 1) * right.count
  }
}

// A gap across the whole section takes in each new copy. Any other keeps its bays.
data GapShape { bays: Bays, grows: Bool }

// What it takes to judge a leaf with any number of copies. A second copy adds the gaps that go from
// one copy to the next, and later ones only repeat those.
data Pattern {
  drawn: Bays,
  section: Bays,
  gaps_of_one: Map<GapShape, Place>,
  gaps_of_two: Map<GapShape, Place>,
}

// Gives each shape of gap in the gate that has this many copies, with the place of its first.
fn gap_shapes(drawn: Gate, section: Section, copies: Int, shop: Shop) -> Map<GapShape, Place> {
  proved require is_sound(drawn) and section.suits(drawn)

  gate = section.repeat(drawn, copies)
  widths = column_widths(gate, shop)
  end = section.first + copies * (section.last - section.first)
  var shapes = Map<GapShape, Place>()
  for gap in gaps_of(gate) {
    shape = GapShape {
      bays: bays_in(gap, widths),
      grows: gap.left < section.first and end < gap.right,
    }

    _ = shapes.get_or_insert(shape, gate.place(gap.level / 2, gap.left))
  }

  shapes
}

fn Pattern.bays(self, copies: Int) -> Bays { @drawn.plus(copies - 1, @section) }

// Returns the place of a gap that a single gate of this width and these repeats is refused for.
fn Pattern.wide_gap(self, leaf: Leaf, limit: Int) -> Place? {
  (whole, room) = (@bays(leaf.copies), Span { start: 0, end: leaf.width })
  for shape, place in if leaf.copies == 1 { @gaps_of_one } else { @gaps_of_two } {
    added = if shape.grows { max(leaf.copies - 2, 0) } else { 0 }
    if widest(shape.bays.plus(added, @section), whole, room) > limit { return place }
  }

  none
}

// Rounding a share to a whole millimeter never takes it past another whole millimeter.
proof fn rounds_share(air: Int, left: Int, right: Int, share: Int) {
  spec gaps = left + right
  spec least = air.floor_div(max(gaps, 1))

  require left > 0 and right > 0 and share == (2 * air * left + gaps).floor_div(2 * gaps)

  claim least * left <= share <= (least + 1) * left
  claim least * right <= air - share <= (least + 1) * right

  // Only the odd millimeters are rounded, and neither leaf gets more of them than it has gaps.
  odd = air - least * gaps
  extra = share - least * left
  prove 0 <= odd < gaps
  prove 2 * gaps * extra <= 2 * odd * left + gaps < 2 * gaps * (extra + 1)
}

// The left leaf's width, when the air is shared by the leaves' numbers of gaps.
fn left_width(left: Bays, right: Bays, room: Int) -> Int {
  require left.count > 0 and right.count > 0
  claim shares_air(
    Tally { count: left.count, metal: left.metal },
    result,
    Tally { count: right.count, metal: right.metal },
    room - result,
  )

  air = room - left.metal - right.metal
  share = air_before(left.count, air, left.count + right.count)
  proof rounds_share(air, left.count, right.count, share)
  left.metal + share
}

// Returns how many of `total` copies bring the left leaf nearest to `wanted`, or on a tie the
// fewer.
fn Pattern.left_copies(self, total: Int, room: Int, wanted: Int) -> Int {
  require total >= 2
  claim 1 <= result < total

  // Each copy widens the left leaf, so this finds the first that the next one doesn't improve on.
  var low = 1, high = total - 1
  while low < high {
    middle = (low + high) / 2
    narrower = left_width(@bays(middle), @bays(total - middle), room)
    wider = left_width(@bays(middle + 1), @bays(total - middle - 1), room)
    if wanted - narrower <= wider - wanted { high = middle } else { low = middle + 1 }
  }

  low
}

// `room` is what the two leaves have to add up to. It has to be enough for one copy in each.
pub fn split(drawn: Gate, section: Section, shop: Shop, room: Int, wanted: Int) -> (Leaf, Leaf) {
  proved require is_sound(drawn) and section.suits(drawn)
  claim if succeeds {
    result.0.copies >= 1 and result.1.copies >= 1 and result.0.width + result.1.width == room
  }

  claim if succeeds {
    (one, other) = result
    shares_air(
      bays_with(drawn, section, shop, one.copies),
      one.width,
      bays_with(drawn, section, shop, other.copies),
      other.width,
    )
  }

  widths = column_widths(drawn, shop)
  pattern = Pattern {
    drawn: all_bays(widths),
    section: section_bays(section, widths),
    gaps_of_one: gap_shapes(drawn, section, 1, shop),
    gaps_of_two: gap_shapes(drawn, section, 2, shop),
  }

  var total = 2
  loop {
    copies = pattern.left_copies(total, room, wanted)
    (left_bays, right_bays) = (pattern.bays(copies), pattern.bays(total - copies))
    left = Leaf { width: left_width(left_bays, right_bays, room), copies }
    right = Leaf { width: room - left.width, copies: total - copies }
    wide_gap = pattern.wide_gap(left, shop.max_gap) else pattern.wide_gap(right, shop.max_gap)
    place = wide_gap else return (left, right)

    if left_bays.least_width() + right_bays.least_width() + pattern.section.least_width() > room {
      fail cannot_close(place, shop.max_gap)
    }

    total += 1
  }
}
