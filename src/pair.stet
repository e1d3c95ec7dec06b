// Two leaves from one drawing. Each is planned as a single gate, from its own hinge, so the right
// one is only mirrored as its pieces are listed.
import ./fitting { all_bays, column_widths }
import ./heights { fit_heights }
import ./meeting { check_meeting, keeps_limit_across }
import ./plan { Opening, Plan, plan_gate }
import ./problem { Problem }
import ./section { marked_section }
import ./sketch { Sketch }
import ./tracing { trace_gate }

// A leaf's own opening is the one that it would fill as a single gate.
pub type Pair {
  pub readonly opening: Opening,
  pub readonly left: Plan,
  pub readonly meeting: Int,
  pub readonly right: Plan,
}
  claim @left.shop.hinge + width_of(@left) + @meeting + width_of(@right) + @right.shop.hinge
    == @opening.width
  claim keeps_limit_across(@left.fit, @meeting, @right.fit, @left.shop.max_gap)

// From a leaf's first upright to its last, as they're placed.
pub spec fn width_of(leaf: Plan) -> Int {
  leaf.fit.edges[leaf.fit.edges.size - 1].end - leaf.fit.edges[0].start
}

fn plan_leaf(sketch: Sketch, width: Int, opening: Opening) -> Plan {
  plan_gate(sketch, Opening { ..opening, width: sketch.shop.hinge + width + sketch.shop.latch })
}

pub fn plan_pair(sketch: Sketch, opening: Opening) -> Pair {
  // As for a single gate, a fault in the drawing or its height is named before one in the width.
  shop = sketch.shop
  drawn = trace_gate(sketch)
  _ = if sketch.brackets is some(brackets) { marked_section(drawn, brackets) } else { none }
  _ = fit_heights(sketch, drawn, opening.height)

  clearances = 2 * shop.hinge + shop.latch
  least = clearances + 2 * all_bays(column_widths(drawn, shop)).least_width()
  if opening.width < least {
    fail Problem { message: "the gate needs an opening of at least {least} mm, as a pair" }
  }

  room = opening.width - clearances
  leaf = plan_leaf(sketch, room / 2, opening)
  meeting = shop.latch + room % 2
  check_meeting(leaf.fit, meeting, leaf.fit, shop.max_gap)
  Pair { opening, left: leaf, meeting, right: leaf }
}
