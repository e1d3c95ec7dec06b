// Fits a gate to the width of its opening.
import ./gaps { Gap, gaps_of }
import ./gate { Gate }
import ./problem { Problem }
import ./section { Section }
import ./shop { Millimeters, Shop }
import ./spacing { Span, spread }

// `edges` says where each of the gate's columns is, measured from the hinge post.
pub data Fit { gate: Gate, edges: List<Span>, copies: Int }

pub fn Fit.width_of(self, gap: Gap) -> Int { @edges[gap.right].start - @edges[gap.left].end }

// Some bays side by side, and the total width of their columns.
data Bays { count: Int, metal: Int }

fn bays_in(gap: Gap, widths: [Int]) -> Bays {
  Bays { count: gap.right - gap.left, metal: widths[gap.left + 1..gap.right].sum() }
}

// The most that a gap can measure when all of the gate's bays share `room` evenly, wherever the odd
// millimeters fall.
fn widest(gap: Bays, whole: Bays, room: Span) -> Int {
  gap.metal + (gap.count * (room.size() - whole.metal)).ceil_div(whole.count)
}

fn column_widths(gate: Gate, shop: Shop) -> List<Int> {
  gate.columns.map(column => Int(shop.width(column.stock)))
}

// Returns how many more copies of the section it takes to bring this gap within the limit, or none
// if the opening fills up first. More copies never put an upright into the gap, so no smaller
// number can work, and those gates needn't be built.
fn copies_to_close(gap: Bays, whole: Bays, section: Bays, room: Span, limit: Int) -> Int? {
  var added = 0, grown = whole
  while widest(gap, grown, room) > limit {
    added += 1
    grown = Bays { count: grown.count + section.count, metal: grown.metal + section.metal }
    if grown.metal + grown.count > room.size() { return none }
  }

  added
}

// Repeats the section as few times as keeps every gap within the shop's limit.
pub fn fit(drawn: Gate, section: Section?, shop: Shop, opening: Millimeters) -> Fit {
  room = Span { start: shop.hinge, end: opening - shop.latch }
  var copies = 1
  loop {
    gate = if section is some(marked) { marked.repeat(drawn, copies) } else { drawn }
    widths = column_widths(gate, shop)
    whole = Bays { count: widths.size - 1, metal: widths.sum() }
    edges = spread(widths, room) else {
      least = shop.hinge + whole.metal + whole.count + shop.latch
      fail Problem { message: "the gate needs an opening of at least {least} mm" }
    }

    gaps = gaps_of(gate)
    gap = gaps.first_where(each => widest(bays_in(each, widths), whole, room) > shop.max_gap)
      else return Fit { gate, edges, copies }

    place = gate.place(gap.level / 2, gap.left)
    bays = bays_in(gap, widths)
    marked = section else fail place.problem(
      "the gap to the right of this upright would be {widest(bays, whole, room)} mm, "
        + "and max-gap is {shop.max_gap}"
    )

    one_copy = Bays {
      count: marked.last - marked.first,
      metal: widths[marked.first..marked.last].sum(),
    }

    added = copies_to_close(bays, whole, one_copy, room, shop.max_gap) else fail place.problem(
      "no number of repeats brings the gap to the right of this upright within {shop.max_gap} mm"
    )

    copies += added
  }
}
