// A gate whose columns and rows all have their places.
import ./braces { check_panels }
import ./fitting { Fit }
import ./gate { Reach }
import ./heights { Heights, fit_heights }
import ./section { marked_section }
import ./shop { Millimeters, Shop }
import ./sketch { Sketch }
import ./spacing { Span }
import ./tracing { trace_gate }

// What was measured on the customer's site.
pub data Opening { width: Millimeters, height: Millimeters }

pub data Plan { shop: Shop, opening: Opening, fit: Fit, heights: Heights }

pub fn plan_gate(sketch: Sketch, opening: Opening) -> Plan {
  drawn = trace_gate(sketch)
  section = if sketch.brackets is some(brackets) { marked_section(drawn, brackets) } else { none }
  heights = fit_heights(sketch, drawn, opening.height)
  fit = fitting.fit(drawn, section, sketch.shop, opening.width)

  // Repeating can add a loose upright, or put a tube in a brace's way, so these check the result.
  fit.gate.check_held_together()
  check_panels(fit.gate)
  Plan { shop: sketch.shop, opening, fit, heights }
}

// Where a column is, measured from the gate's hinge edge.
pub fn Plan.column_span(self, column: Int) -> Span {
  edges = @fit.edges[column]
  Span { start: edges.start - @shop.hinge, end: edges.end - @shop.hinge }
}

// The clear space between two columns.
pub fn Plan.between(self, reach: Reach) -> Span {
  Span { start: @column_span(reach.from).end, end: @column_span(reach.to).start }
}
