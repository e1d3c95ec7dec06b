// A gate whose columns and rows all have their places.
import ./braces {
  check_brace_ends, check_panel_sizes, check_panels, has_clear_panels, has_roomy_panels,
  has_weldable_braces,
}
import ./breaks { has_no_open_break, has_whole_edges, copies_open_no_break }
import ./fidelity { has_all_that_is_drawn, has_drawn_columns }
import ./fitting { CopyChoice, Fit, fills_opening, is_evenly_spaced, keeps_limit }
import ./gate { Brace, Gate, Reach }
import ./heights { Heights, fit_heights }
import ./matching { is_nearest }
import ./pattern { Leaf }
import ./problem { Problem }
import ./section { Section, marked_section }
import ./shop { Millimeters, Shop }
import ./sketch { Sketch }
import ./soundness { is_sound }
import ./spacing { Span, are_apart, neighbors_are_enough }
import ./tracing { trace_gate }

// What was measured on the customer's site.
pub data Opening { width: Millimeters, height: Millimeters }

// All that can be settled before the width is looked at. A single gate and a pair both start from
// one, so both name a mistake in the drawing first, then a missing section, and then the height.
pub type Draft {
  pub readonly shop: Shop,
  pub readonly drawn: Gate,
  pub readonly section: Section?,
  pub readonly height: Millimeters,
  pub readonly heights: Heights,
}
  claim is_sound(@drawn) and if @section is some(marked) { marked.suits(@drawn) }
  claim has_whole_edges(@drawn.columns) and has_no_open_break(@drawn.columns)
  claim @heights.suit(@drawn, @shop) and @heights.fill(@height)

// `choice` and `has_unequal_leaves` only say whether the drawing needs a section.
pub fn draft_gate(
  sketch: Sketch,
  height: Millimeters,
  choice: CopyChoice,
  has_unequal_leaves: Bool = false,
) -> Draft {
  drawn = trace_gate(sketch)
  section = if sketch.brackets is some(brackets) { marked_section(drawn, brackets) } else { none }
  if section is none {
    if has_unequal_leaves {
      fail Problem { message: "unequal leaves need a marked section to repeat" }
    }

    if choice is :nearest(_) {
      fail Problem { message: "matching a gap needs a marked section to repeat" }
    }
  }

  heights = fit_heights(sketch, drawn, height)
  Draft { shop: sketch.shop, drawn, section, height, heights }
}

pub type Plan {
  pub readonly shop: Shop,
  pub readonly opening: Opening,
  pub readonly fit: Fit,
  pub readonly heights: Heights,
}
  claim is_sound(@fit.gate) and has_clear_panels(@fit.gate)
  claim has_whole_edges(@fit.gate.columns) and has_no_open_break(@fit.gate.columns)
  claim has_weldable_braces(@fit.gate)
  claim fills_opening(@fit, @shop, @opening.width) and are_apart(@fit.spans)
  claim is_evenly_spaced(@fit, @shop, @opening.width)
  claim keeps_limit(@fit, @shop.max_gap)
  claim @heights.suit(@fit.gate, @shop) and @heights.fill(@opening.height)
  claim @heights.surround_scrolls(@fit.gate, @opening.height)

pub fn plan_gate(sketch: Sketch, opening: Opening, choice: CopyChoice = :fewest) -> Plan {
  claim if succeeds {
    identical(result.shop, sketch.shop) and result.opening == opening
  }

  claim if succeeds { fills_opening(result.fit, sketch.shop, opening.width) }
  claim if succeeds { keeps_limit(result.fit, sketch.shop.max_gap) }

  // The limit is kept in each of the gate's rows, and those are all of the drawing's.
  claim if succeeds { result.fit.gate.row_count == sketch.rows.size }

  claim if succeeds { result.heights.keep_pins(sketch, opening.height) }
  claim if succeeds {
    result.heights == fit_heights(sketch, trace_gate(sketch), opening.height)
  }

  claim if succeeds and choice is :exactly(given) { result.fit.copies == given }

  claim if succeeds and choice is :nearest(target_gap) {
    sketch.brackets is some(brackets) and {
      (drawn, shop) = (trace_gate(sketch), sketch.shop)
      leaf = Leaf { width: opening.width - shop.hinge - shop.latch, copies: result.fit.copies }
      is_nearest(drawn, marked_section(drawn, brackets), shop, leaf, target_gap)
    }
  }

  claim if succeeds { has_roomy_panels(result) }
  claim if succeeds { has_drawn_columns(sketch, result.fit.gate.columns) }

  // The gate has all that's drawn, with the marked section repeated.
  claim if succeeds {
    drawn = trace_gate(sketch)
    has_all_that_is_drawn(sketch, drawn)
      and if sketch.brackets is some(brackets) {
        result.fit.copies >= 1
          and marked_section(drawn, brackets).repeats(drawn, result.fit.copies, result.fit.gate)
      } else {
        result.fit.gate == drawn
      }
  }

  plan_draft(draft_gate(sketch, opening.height, choice), opening.width, choice)
}

// Fits a draft to an opening of this width, and checks the gate that results. It takes the draft,
// so that a large drawing is freed before those checks.
pub fn plan_draft(take draft: Draft, width: Millimeters, choice: CopyChoice) -> Plan {
  Draft { shop, drawn, section, height, heights } = take draft
  fit = fitting.fit(drawn, section, shop, width, choice)
  heights.check_scrolls(fit.gate, height)

  // Repeating can add a loose upright, or put a tube in a brace's way, so these check the result.
  fit.gate.check_held_together()
  check_panels(fit.gate)
  check_brace_ends(fit.gate)
  proof neighbors_are_enough(fit.spans)
  if section is some(marked) {
    proof copies_open_no_break(marked, drawn.columns, fit.copies, fit.gate.columns)
  }

  opening = Opening { width, height }
  plan = Plan { shop, opening, fit, heights }
  check_panel_sizes(plan)
  plan
}

// Matching a gap moves neither edge of the gate, and none of its rows.
pub proof fn gap_keeps_sizes(sketch: Sketch, opening: Opening, target_gap: Millimeters) {
  claim if plan_gate(sketch, opening) returns usual
      and plan_gate(sketch, opening, :nearest(target_gap)) returns matched {
    matched.heights == usual.heights
      and matched.fit.spans.first()?.start == usual.fit.spans.first()?.start
      and matched.fit.spans.last()?.end == usual.fit.spans.last()?.end
  }
}

// Where a column is, measured from the gate's hinge edge.
pub fn Plan.column_span(self, column: Int) -> Span {
  span = @fit.spans[column]
  Span { start: span.start - @shop.hinge, end: span.end - @shop.hinge }
}

// The clear space between two columns.
pub fn Plan.between(self, reach: Reach) -> Span {
  Span { start: @column_span(reach.from).end, end: @column_span(reach.to).start }
}

// The clear rectangle whose diagonal is a brace's center line.
pub data Panel { across: Span, up: Span }

pub fn Plan.panel(self, brace: Brace) -> Panel {
  up = Span { start: @heights.at(brace.bottom).end, end: @heights.at(brace.top).start }
  Panel { across: @between(brace.reach), up }
}
