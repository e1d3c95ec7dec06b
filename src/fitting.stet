// Fits a gate to the width of its opening.
import ./gaps { Gap, gaps_of }
import ./gate { Gate }
import ./problem { Problem }
import ./shop { Millimeters, Shop }
import ./spacing { Span, spread }

// `edges` says where each of the gate's columns is, measured from the hinge post.
pub data Fit { gate: Gate, edges: List<Span> }

pub fn Fit.width_of(self, gap: Gap) -> Int { @edges[gap.right].start - @edges[gap.left].end }

// Some bays side by side, and the total width of their columns.
data Bays { count: Int, metal: Int }

fn bays_in(gap: Gap, widths: [Int]) -> Bays {
  Bays { count: gap.right - gap.left, metal: widths[gap.left + 1..gap.right].sum() }
}

// The most that a gap can measure when all of the gate's bays share `room` evenly, wherever the odd
// millimeters fall.
fn widest(gap: Bays, whole: Bays, room: Span) -> Int {
  gap.metal + (gap.count * (room.size() - whole.metal)).ceil_div(whole.count)
}

pub fn fit(gate: Gate, shop: Shop, opening: Millimeters) -> Fit {
  room = Span { start: shop.hinge, end: opening - shop.latch }
  widths = gate.columns.map(column => Int(shop.width(column.stock)))
  whole = Bays { count: widths.size - 1, metal: widths.sum() }
  edges = spread(widths, room) else {
    least = shop.hinge + whole.metal + whole.count + shop.latch
    fail Problem { message: "the gate needs an opening of at least {least} mm" }
  }

  for gap in gaps_of(gate) {
    width = widest(bays_in(gap, widths), whole, room)
    if width > shop.max_gap {
      fail gate.place(gap.level / 2, gap.left).problem(
        "the gap to the right of this upright would be {width} mm, and max-gap is {shop.max_gap}"
      )
    }
  }

  Fit { gate, edges }
}
