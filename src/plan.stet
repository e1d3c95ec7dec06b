// A gate whose columns and rows all have their places.
import ./fitting { Fit }
import ./heights { Heights, fit_heights }
import ./shop { Millimeters, Shop }
import ./sketch { Sketch }
import ./spacing { Span }
import ./tracing { trace_gate }

// What was measured on the customer's site.
pub data Opening { width: Millimeters, height: Millimeters }

pub data Plan { shop: Shop, opening: Opening, fit: Fit, heights: Heights }

pub fn plan_gate(sketch: Sketch, opening: Opening) -> Plan {
  drawn = trace_gate(sketch)
  heights = fit_heights(sketch, drawn, opening.height)
  Plan { shop: sketch.shop, opening, fit: fitting.fit(drawn, sketch.shop, opening.width), heights }
}

// Where a column is, measured from the gate's hinge edge.
pub fn Plan.column_span(self, column: Int) -> Span {
  edges = @fit.edges[column]
  Span { start: edges.start - @shop.hinge, end: edges.end - @shop.hinge }
}
