// Two leaves from one drawing. Each is planned as a single gate, from its own hinge, so the right
// one is only mirrored as its pieces are listed.
import ./fitting { all_bays, column_widths }
import ./heights { fit_heights }
import ./meeting { check_meeting, keeps_limit_across }
import ./plan { Opening, Plan, plan_gate }
import ./problem { Problem }
import ./section { marked_section }
import ./shop { Millimeters }
import ./sketch { Sketch }
import ./splitting { split }
import ./tracing { trace_gate }

// A leaf's own opening is the one that it would fill as a single gate.
pub type Pair {
  pub readonly opening: Opening,
  pub readonly left: Plan,
  pub readonly meeting: Int,
  pub readonly right: Plan,
}
  claim @left.shop.hinge + width_of(@left) + @meeting + width_of(@right) + @right.shop.hinge
    == @opening.width
  claim keeps_limit_across(@left.fit, @meeting, @right.fit, @left.shop.max_gap)

// From a leaf's first upright to its last, as they're placed.
pub spec fn width_of(leaf: Plan) -> Int {
  leaf.fit.edges[leaf.fit.edges.size - 1].end - leaf.fit.edges[0].start
}

fn plan_leaf(sketch: Sketch, width: Int, height: Millimeters, repeats: Int?) -> Plan {
  opening = Opening { width: sketch.shop.hinge + width + sketch.shop.latch, height }
  plan_gate(sketch, opening, repeats)
}

// The leaves are equal, unless `wanted` says about how wide the left one should be.
pub fn plan_pair(sketch: Sketch, opening: Opening, wanted: Millimeters?) -> Pair {
  // As for a single gate, a fault in the drawing or its height is named before one in the width.
  shop = sketch.shop
  drawn = trace_gate(sketch)
  section = if sketch.brackets is some(brackets) { marked_section(drawn, brackets) } else { none }
  if wanted is not none and section is none {
    fail Problem { message: "unequal leaves need a marked section to repeat" }
  }

  _ = fit_heights(sketch, drawn, opening.height)
  clearances = 2 * shop.hinge + shop.latch
  least = clearances + 2 * all_bays(column_widths(drawn, shop)).least_width()
  if opening.width < least {
    fail Problem { message: "the gate needs an opening of at least {least} mm, as a pair" }
  }

  room = opening.width - clearances
  (left, meeting, right) = if wanted is some(size) and section is some(marked) {
    (one, other) = split(drawn, marked, shop, room, size)
    (
      plan_leaf(sketch, one.width, opening.height, one.copies),
      Int(shop.latch),
      plan_leaf(sketch, other.width, opening.height, other.copies),
    )
  } else {
    leaf = plan_leaf(sketch, room / 2, opening.height, none)
    (leaf, shop.latch + room % 2, leaf)
  }

  check_meeting(left.fit, meeting, right.fit, shop.max_gap)
  Pair { opening, left, meeting, right }
}
