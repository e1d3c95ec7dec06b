// All that can be settled before the width is looked at. A single gate and a pair both start here,
// so they name a mistake in the drawing first, then a missing section, and then the height.
import ./breaks { has_no_open_break, has_whole_edges }
import ./fitting { CopyChoice }
import ./gate { Gate }
import ./heights { Heights, fit_heights }
import ./problem { Problem }
import ./section { Section, marked_section }
import ./shop { Millimeters, Shop }
import ./sketch { Sketch }
import ./soundness { is_sound }
import ./tracing { trace_gate }

pub type Draft {
  pub readonly shop: Shop,
  pub readonly drawn: Gate,
  pub readonly section: Section?,
  pub readonly height: Millimeters,
  pub readonly heights: Heights,
}
  claim is_sound(@drawn) and if @section is some(marked) { marked.suits(@drawn) }
  claim has_whole_edges(@drawn.columns) and has_no_open_break(@drawn.columns)
  claim @heights.suit(@drawn, @shop) and @heights.fill(@height)

// `choice` and `has_unequal_leaves` only say whether the drawing needs a section.
pub fn draft_gate(
  sketch: Sketch,
  height: Millimeters,
  choice: CopyChoice,
  has_unequal_leaves: Bool = false,
) -> Draft {
  drawn = trace_gate(sketch)
  section = if sketch.brackets is some(brackets) { marked_section(drawn, brackets) } else { none }
  if section is none {
    if has_unequal_leaves {
      fail Problem { message: "unequal leaves need a marked section to repeat" }
    }

    if choice is :nearest(_) {
      fail Problem { message: "matching a gap needs a marked section to repeat" }
    }
  }

  heights = fit_heights(sketch, drawn, height)
  Draft { shop: sketch.shop, drawn, section, height, heights }
}
