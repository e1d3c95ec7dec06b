// Says that the listed uprights and rails go together. These are claims about where the metal is
// once each piece is cut to its length and laid at its place, however those were worked out.
part proofs/fit_up

import ./fitting { CopyChoice }
import ./gaps { has_metal, is_gap }
import ./gate { Column, Rail, Upright }
import ./junction { Junction }
import ./listing {
  Bounds, Standing, center_from, column_bounds, is_piece_for_rail, is_piece_for_upright, joint_at,
  lists_each_piece, row_bounds, uprights_in,
}
import ./meeting { is_gap_across, is_hinge_horn, is_last_at }
import ./pair { Pair }
import ./pieces { Piece, pieces_of }
import ./plan { Opening, Plan, plan_gate }
import ./sketch { Sketch }
import ./soundness { are_stacked, comes_before, has_rail_in, junction_in }

// Where an upright or a rail begins and ends.
pub spec fn lengthwise(piece: Piece) -> Bounds {
  low = if piece.cut.kind is :upright(_) { piece.up } else { piece.across }
  Bounds { low, high: low + piece.cut.length }
}

// Where its two sides are.
pub spec fn crosswise(plan: Plan, piece: Piece) -> Bounds {
  low = if piece.cut.kind is :upright(_) { piece.across } else { piece.up }
  is_tube = piece.cut.kind is :upright(:tube) | :rail(:tube)
  Bounds { low, high: low + if is_tube { plan.shop.tube } else { plan.shop.bar } }
}

pub spec fn stands_in(plan: Plan, piece: Piece, index: Int) -> Bool {
  piece.cut.kind is :upright(_) and crosswise(plan, piece) == column_bounds(plan, index)
}

pub spec fn lies_in(plan: Plan, piece: Piece, row: Int) -> Bool {
  piece.cut.kind is :rail(_) and crosswise(plan, piece) == row_bounds(plan, row)
}

spec fn covers(piece: Piece, bounds: Bounds) -> Bool {
  lengthwise(piece).low <= bounds.low and bounds.high <= lengthwise(piece).high
}

spec fn goes_past(piece: Piece, bounds: Bounds) -> Bool {
  lengthwise(piece).low < bounds.low and bounds.high < lengthwise(piece).high
}

spec fn has_hole_at(piece: Piece, bounds: Bounds) -> Bool {
  any hole in piece.cut.holes { hole == center_from(lengthwise(piece).low, bounds) }
}

// Says that one upright and one rail each go on past both sides of the other. A thin upright goes
// through a hole in the rail, and otherwise the rail is thin and goes through one in the upright.
pub spec fn cross_whole(plan: Plan, pieces: [Piece], row: Int, index: Int) -> Bool {
  (across, up) = (column_bounds(plan, index), row_bounds(plan, row))
  any upright in pieces {
    stands_in(plan, upright, index) and goes_past(upright, up) and any rail in pieces {
      lies_in(plan, rail, row)
        and goes_past(rail, across)
        and if upright.cut.kind is :upright(:bar) {
          has_hole_at(rail, across)
        } else {
          rail.cut.kind is :rail(:bar) and has_hole_at(upright, up)
        }
    }
  }
}

// Says that a piece has a mitred end, whose long point is at the far one of these bounds.
spec fn is_mitred_at(piece: Piece, bounds: Bounds, is_first_end: Bool) -> Bool {
  covers(piece, bounds)
    and if is_first_end {
      piece.cut.ends.0 is :mitre(_) and lengthwise(piece).low == bounds.low
    } else {
      piece.cut.ends.1 is :mitre(_) and lengthwise(piece).high == bounds.high
    }
}

// Says that the pieces meet as a junction asks. One that stops ends exactly at the face of another,
// which is there across the whole of its end.
pub spec fn is_made(plan: Plan, pieces: [Piece], row: Int, index: Int, met: Junction) -> Bool {
  (across, up) = (column_bounds(plan, index), row_bounds(plan, row))
  match met.joint {
    :upright_through | :rail_through => cross_whole(plan, pieces, row, index)
    :upright_stops => (any rail in pieces { lies_in(plan, rail, row) and covers(rail, across) })
      and (met.arms.up is none or any above in pieces {
        stands_in(plan, above, index) and lengthwise(above).low == up.high
      })
      and (met.arms.down is none or any below in pieces {
        stands_in(plan, below, index) and lengthwise(below).high == up.low
      })
    :rail_stops => (any upright in pieces {
      stands_in(plan, upright, index) and covers(upright, up)
    })
      and (met.arms.left is none or any left in pieces {
        lies_in(plan, left, row) and lengthwise(left).high == across.low
      })
      and (met.arms.right is none or any right in pieces {
        lies_in(plan, right, row) and lengthwise(right).low == across.high
      })
    :mitre => (any upright in pieces {
      stands_in(plan, upright, index) and is_mitred_at(upright, up, met.arms.down is none)
    })
      and any rail in pieces {
        lies_in(plan, rail, row) and is_mitred_at(rail, across, met.arms.left is none)
      }
  }
}

pub spec fn makes_every_joint(plan: Plan, pieces: [Piece]) -> Bool {
  every index, column in plan.fit.gate.columns {
    every row in 0..plan.fit.gate.row_count {
      if junction_in(column, row) is some(met) { is_made(plan, pieces, row, index, met) }
    }
  }
}

// Wherever the drawing has a +, and in each copy of it, the list has one upright and one rail that
// cross there whole, and a hole for the one that goes through.
pub proof fn passing_bars_stay_whole(
  sketch: Sketch,
  opening: Opening,
  choice: CopyChoice,
  row: Int,
  drawn_at: Int,
) {
  require sketch.at(row, drawn_at) is :mark(:passes)
  claim if plan_gate(sketch, opening, choice) returns plan and pieces_of(plan) returns pieces {
    (any column in plan.fit.gate.columns { column.drawn_at == drawn_at })
      and every index, column in plan.fit.gate.columns {
        if column.drawn_at == drawn_at { cross_whole(plan, pieces, row, index) }
      }
  }
}

spec fn overlap(one: Bounds, other: Bounds) -> Bool {
  one.low < other.high and other.low < one.high
}

// Says that two uprights or two rails don't overlap, and that an upright only overlaps a rail in
// the square of a hole or a mitre, where one of them is cut away.
pub spec fn are_clear(plan: Plan, one: Piece, other: Piece) -> Bool {
  match (one.cut.kind, other.cut.kind) {
    (:upright(_), :upright(_)) | (:rail(_), :rail(_)) => not (overlap(
      lengthwise(one),
      lengthwise(other),
    ) and overlap(crosswise(plan, one), crosswise(plan, other)))
    (:upright(_), :rail(_)) => cross_only_at_a_joint(plan, one, other)
    (:rail(_), :upright(_)) => cross_only_at_a_joint(plan, other, one)
    else => true
  }
}

spec fn cross_only_at_a_joint(plan: Plan, upright: Piece, rail: Piece) -> Bool {
  not (overlap(lengthwise(upright), crosswise(plan, rail))
      and overlap(crosswise(plan, upright), lengthwise(rail)))
    or any row in 0..plan.fit.gate.row_count {
      lies_in(plan, rail, row) and any index in 0..plan.fit.gate.columns.size {
        stands_in(plan, upright, index)
          and joint_at(plan, row, index) is some(:upright_through | :rail_through | :mitre)
      }
    }
}

pub spec fn has_no_clash(plan: Plan, pieces: [Piece]) -> Bool {
  every later, piece in pieces {
    every earlier in 0..later { are_clear(plan, pieces[earlier], piece) }
  }
}

// Says that each upright and rail has some length, and is inside the gate's width and height. A
// scroll's height isn't known, but its middle is above the gate's bottom and below its top.
pub spec fn stays_inside(plan: Plan, pieces: [Piece]) -> Bool {
  width = plan.opening.width - plan.shop.hinge - plan.shop.latch
  every piece in pieces { is_inside(plan, piece, width, plan.opening.height) }
}

spec fn is_inside(plan: Plan, piece: Piece, width: Int, height: Int) -> Bool {
  (along, beside) = (lengthwise(piece), crosswise(plan, piece))
  match piece.cut.kind {
    :upright(_) =>
      0 <= along.low < along.high <= height and 0 <= beside.low and beside.high <= width
    :rail(_) => 0 <= along.low < along.high <= width and 0 <= beside.low and beside.high <= height
    :scroll(_, _) => 0 < piece.up < height
    :brace(_, _, _) => true
  }
}

// Says that an upright or a rail has metal in the millimeter above `height`, between these bounds.
spec fn is_in_the_way(plan: Plan, piece: Piece, height: Int, across: Bounds) -> Bool {
  (along, beside) = (lengthwise(piece), crosswise(plan, piece))
  match piece.cut.kind {
    :upright(_) => along.low <= height < along.high and overlap(beside, across)
    :rail(_) => beside.low <= height < beside.high and overlap(along, across)
    else => false
  }
}

spec fn stands_at(piece: Piece, height: Int) -> Bool {
  piece.cut.kind is :upright(_) and lengthwise(piece).low <= height < lengthwise(piece).high
}

// Says that there's a rail at this height or lower, and one at this height or higher.
spec fn is_among_rails(plan: Plan, pieces: [Piece], height: Int) -> Bool {
  (any lower in pieces {
    lower.cut.kind is :rail(_) and crosswise(plan, lower).low <= height
  })
    and any upper in pieces {
      upper.cut.kind is :rail(_) and height < crosswise(plan, upper).high
    }
}

// Says that these are the frame's two sides: tubes at the gate's hinge edge and at its latch edge.
spec fn are_stiles(plan: Plan, left: Piece, right: Piece) -> Bool {
  left.cut.kind is :upright(:tube)
    and right.cut.kind is :upright(:tube)
    and crosswise(plan, left).low == 0
    and crosswise(plan, right).high == plan.opening.width - plan.shop.hinge - plan.shop.latch
}

// Says that two uprights have clear air between them at this height. The stiles' horns and feet
// don't count.
spec fn leave_gap(plan: Plan, pieces: [Piece], left: Piece, right: Piece, height: Int) -> Bool {
  gap = Bounds { low: crosswise(plan, left).high, high: crosswise(plan, right).low }
  stands_at(left, height)
    and stands_at(right, height)
    and (every piece in pieces { not is_in_the_way(plan, piece, height, gap) })
    and (not are_stiles(plan, left, right) or is_among_rails(plan, pieces, height))
}

pub spec fn has_no_wide_gap(plan: Plan, pieces: [Piece]) -> Bool {
  every height in 0..plan.opening.height {
    every left in pieces {
      every right in pieces {
        if leave_gap(plan, pieces, left, right, height) {
          crosswise(plan, right).low - crosswise(plan, left).high <= plan.shop.max_gap
        }
      }
    }
  }
}

// The space from an upright to its leaf's latch edge.
spec fn toward_meeting(leaf: Plan, piece: Piece) -> Bounds {
  Bounds {
    low: crosswise(leaf, piece).high,
    high: leaf.opening.width - leaf.shop.hinge - leaf.shop.latch,
  }
}

// Says that an upright has only air between it and the meeting, at this height.
spec fn faces_meeting(leaf: Plan, pieces: [Piece], upright: Piece, height: Int) -> Bool {
  stands_at(upright, height) and every piece in pieces {
    not is_in_the_way(leaf, piece, height, toward_meeting(leaf, upright))
  }
}

spec fn is_hinge_horn_at(leaf: Plan, pieces: [Piece], piece: Piece, height: Int) -> Bool {
  piece.cut.kind is :upright(:tube)
    and crosswise(leaf, piece).low == 0
    and not is_among_rails(leaf, pieces, height)
}

// The clear space from an upright of the left leaf to one of the right, once each leaf is hung from
// its own post.
spec fn clear_between(pair: Pair, one: Piece, other: Piece) -> Int {
  from = pair.left.shop.hinge + crosswise(pair.left, one).high
  to = pair.opening.width - pair.right.shop.hinge - crosswise(pair.right, other).high
  to - from
}

// At any height, two listed uprights that face each other across the meeting are within the limit,
// unless they're the hinge stiles' horns or feet.
pub proof fn meeting_is_narrow(
  pair: Pair,
  left: [Piece],
  right: [Piece],
  one: Piece,
  other: Piece,
  height: Int,
) {
  require lists_each_piece(pair.left, left) and left.has(one)
  require lists_each_piece(pair.right, right) and right.has(other)
  require faces_meeting(pair.left, left, one, height)
    and faces_meeting(pair.right, right, other, height)
  require not (is_hinge_horn_at(pair.left, left, one, height)
    and is_hinge_horn_at(pair.right, right, other, height))
  claim clear_between(pair, one, other) <= pair.left.shop.max_gap

  (first, second) = (standing_for(pair.left, left, one), standing_for(pair.right, right, other))
  upright_spans(pair.left, one, first.index, first.upright, first.upright.top)
  level = level_of(pair.left, height, first.upright.top, first.upright.bottom)
  stands_last(pair.left, left, first, one, height, level)
  stands_last(pair.right, right, second, other, height, level)
  prove is_gap_across(pair.left.fit.gate, pair.right.fit.gate, level, first.index, second.index)
}
