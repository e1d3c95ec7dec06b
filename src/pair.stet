// Two leaves from one drawing. Each is planned as a single gate, from its own hinge, so the right
// one is only mirrored as its pieces are listed.
part proofs/pair

import ./fitting { CopyChoice, all_bays, column_widths, metal_in }
import ./gate { Column, Gate }
import ./meeting { check_meeting, keeps_limit_across }
import ./pattern { Leaf, bays_with }
import ./plan { Draft, Opening, Plan, draft_gate, plan_draft, plan_gate }
import ./problem { Problem }
import ./section { Section }
import ./shop { Millimeters, Shop }
import ./sketch { Sketch }
import ./spacing { Span, gap_after }
import ./splitting { shares_air, split }

// A leaf's own opening is the one that it would fill as a single gate.
pub type Pair {
  pub readonly opening: Opening,
  pub readonly left: Plan,
  pub readonly meeting: Int,
  pub readonly right: Plan,
}
  claim @left.shop.hinge + width_of(@left) + @meeting + width_of(@right) + @right.shop.hinge
    == @opening.width
  claim keeps_limit_across(@left.fit, @meeting, @right.fit, @left.shop.max_gap)
  claim have_matching_gaps(@left.fit.spans, @right.fit.spans)
  claim identical(@left.shop, @right.shop) and @left.heights == @right.heights

// From a leaf's first upright to its last, as they're placed.
pub spec fn width_of(leaf: Plan) -> Int {
  leaf.fit.spans[leaf.fit.spans.size - 1].end - leaf.fit.spans[0].start
}

// Says that the gaps between neighboring columns, in both leaves, are all within a millimeter.
pub spec fn have_matching_gaps(left: [Span], right: [Span]) -> Bool {
  are_near(left, left) and are_near(left, right) and are_near(right, right)
}

spec fn are_near(one: [Span], other: [Span]) -> Bool {
  every i in 0..one.size - 1 {
    every j in 0..other.size - 1 { (gap_after(one, i) - gap_after(other, j)).abs() <= 1 }
  }
}

// Says that a leaf is the single gate that's planned for its width, and so keeps all of its rules.
spec fn is_single_gate(
  sketch: Sketch,
  height: Millimeters,
  leaf: Plan,
  choice: CopyChoice,
) -> Bool {
  leaf.opening.height == height
    and plan_gate(sketch, leaf.opening, choice) returns single
    and identical(single, leaf)
}

fn plan_leaf(take draft: Draft, width: Int, choice: CopyChoice) -> Plan {
  claim if succeeds { width_of(result) == width }

  opening = draft.shop.hinge + width + draft.shop.latch
  plan_draft(draft, opening, choice)
}

// The leaves are equal, unless `target_left` says about how wide the left one should be. Then
// `choice` is for their total of copies.
pub fn plan_pair(
  sketch: Sketch,
  opening: Opening,
  target_left: Millimeters?,
  choice: CopyChoice = :fewest,
) -> Pair {
  require target_left is none or choice is not :exactly(_)
  claim if succeeds {
    result.opening == opening and result.left.shop == sketch.shop
  }

  claim if succeeds and target_left is none {
    is_single_gate(sketch, opening.height, result.left, choice)
      and identical(result.left, result.right)
      and 0 <= result.meeting - sketch.shop.latch <= 1
  }

  claim if succeeds and target_left is not none {
    is_single_gate(sketch, opening.height, result.left, :exactly(result.left.fit.copies))
      and is_single_gate(sketch, opening.height, result.right, :exactly(result.right.fit.copies))
      and result.meeting == sketch.shop.latch
  }

  draft = draft_gate(sketch, opening.height, choice, has_unequal_leaves: target_left is not none)
  shop = sketch.shop
  clearances = 2 * shop.hinge + shop.latch
  least = clearances + 2 * all_bays(column_widths(draft.drawn, shop)).least_width()
  if opening.width < least {
    fail Problem { message: "the gate needs an opening of at least {least} mm, as a pair" }
  }

  room = opening.width - clearances
  (left, meeting, right) = if target_left is some(size) and draft.section is some(marked) {
    spec drawn = draft.drawn
    (one, other) = split(draft.drawn, marked, shop, room, size, choice)
    first = plan_leaf(draft, one.width, :exactly(one.copies))
    second = plan_leaf(draft, other.width, :exactly(other.copies))
    proof unequal_leaves_match(drawn, marked, one, first, other, second)
    (first, Int(shop.latch), second)
  } else {
    leaf = plan_leaf(draft, room / 2, choice)
    proof equal_leaves_match(leaf)
    (leaf, shop.latch + room % 2, leaf)
  }

  check_meeting(left.fit, meeting, right.fit, shop.max_gap)
  Pair { opening, left, meeting, right }
}

// Matching a gap doesn't change the width of equal leaves, their meeting or their rows.
pub proof fn gap_keeps_leaves(sketch: Sketch, opening: Opening, target_gap: Millimeters) {
  claim if plan_pair(sketch, opening, none) returns usual
      and plan_pair(sketch, opening, none, :nearest(target_gap)) returns matched {
    width_of(matched.left) == width_of(usual.left)
      and width_of(matched.right) == width_of(usual.right)
      and matched.meeting == usual.meeting
      and matched.left.heights == usual.left.heights
  }
}
