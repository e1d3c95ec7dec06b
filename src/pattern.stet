// Judges the gaps of a leaf with any number of copies, without building it.
import ./fitting {
  Bays, all_bays, bays_in, column_widths, grows_with, metal_in, section_bays, widest,
}
import ./gaps { gaps_of }
import ./gate { Gate }
import ./problem { Place }
import ./section { Section }
import ./shop { Shop }
import ./soundness { is_sound }
import ./spacing { Span }

pub data Leaf { width: Int, copies: Int }

// A leaf's number of gaps, and the width of its uprights.
pub spec data Tally { count: Int, metal: Int }

pub spec fn bays_with(drawn: Gate, section: Section, shop: Shop, copies: Int) -> Tally {
  require section.last < drawn.columns.size

  Tally {
    count: drawn.columns.size - 1 + section.shift(copies - 1),
    metal: metal_in(drawn.columns, shop)
      + (copies - 1) * metal_in(drawn.columns[section.first..section.last], shop),
  }
}

// A gap that doesn't grow with the section has the same bays however many copies there are.
data GapShape { bays: Bays, grows: Bool }

// What it takes to judge a leaf with any number of copies. A second copy adds the gaps that go from
// one copy to the next, and later ones only repeat those.
pub type Pattern {
  drawn: Bays,
  pub readonly section: Bays,
  gaps_of_one: Map<GapShape, Place>,
  gaps_of_two: Map<GapShape, Place>,
}

// Gives each shape of gap in the gate that has this many copies, with the place of its first.
fn gap_shapes(drawn: Gate, section: Section, copies: Int, shop: Shop) -> Map<GapShape, Place> {
  proved require is_sound(drawn) and section.suits(drawn)

  gate = section.repeat(drawn, copies)
  widths = column_widths(gate, shop)
  var shapes = Map<GapShape, Place>()
  for gap in gaps_of(gate) {
    shape = GapShape { bays: bays_in(gap, widths), grows: grows_with(gap, section) }
    _ = shapes.get_or_insert(shape, gate.place(gap.level / 2, gap.left))
  }

  shapes
}

pub fn Pattern.new(drawn: Gate, section: Section, shop: Shop) -> Pattern {
  proved require is_sound(drawn) and section.suits(drawn)

  widths = column_widths(drawn, shop)
  Pattern {
    drawn: all_bays(widths),
    section: section_bays(section, widths),
    gaps_of_one: gap_shapes(drawn, section, 1, shop),
    gaps_of_two: gap_shapes(drawn, section, 2, shop),
  }
}

pub fn Pattern.bays(self, copies: Int) -> Bays { @drawn.plus(copies - 1, @section) }

// Returns the place of a gap that a single gate of this width and these copies is refused for.
pub fn Pattern.wide_gap(self, leaf: Leaf, limit: Int) -> Place? {
  (whole, room) = (@bays(leaf.copies), Span { start: 0, end: leaf.width })
  for shape, place in if leaf.copies == 1 { @gaps_of_one } else { @gaps_of_two } {
    added = if shape.grows { max(leaf.copies - 2, 0) } else { 0 }
    if widest(shape.bays.plus(added, @section), whole, room) > limit { return place }
  }

  none
}
