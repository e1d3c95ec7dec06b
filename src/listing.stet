// Says what the list has to hold for a fitted gate: one piece for each part of it, cut and placed
// to suit. This is written apart from pieces.stet, so that a slip there can't change it too.
import ./gate { Brace, Column, Rail, Scroll, Upright }
import ./junction { Joint }
import ./pieces { Cut, End, Piece }
import ./plan { Plan }
import ./soundness { junction_in }

// Where something begins and ends, measured from the gate's bottom corner on the hinge side.
pub spec data Bounds { low: Int, high: Int }

pub spec fn column_bounds(plan: Plan, index: Int) -> Bounds {
  span = plan.fit.spans.get(index) else return Bounds { low: 0, high: 0 }
  Bounds { low: span.start - plan.shop.hinge, high: span.end - plan.shop.hinge }
}

pub spec fn row_bounds(plan: Plan, row: Int) -> Bounds {
  Bounds { low: plan.heights.span(row).start, high: plan.heights.span(row).end }
}

pub spec fn joint_at(plan: Plan, row: Int, index: Int) -> Joint? {
  column = plan.fit.gate.columns.get(index) else return none
  if junction_in(column, row) is some(met) { met.joint } else { none }
}

spec fn suits_joint(end: End, joint: Joint?) -> Bool {
  if joint == :mitre { end is :mitre(_) } else { end is :square }
}

// An upright loses the thickness of a rail that it stops against, and nothing at any other end.
pub spec fn upright_bounds(plan: Plan, index: Int, upright: Upright) -> Bounds {
  (bottom, top) = (row_bounds(plan, upright.bottom), row_bounds(plan, upright.top))
  Bounds {
    low: if joint_at(plan, upright.bottom, index) == :upright_stops {
      bottom.high
    } else {
      bottom.low
    },
    high: if joint_at(plan, upright.top, index) == :upright_stops { top.low } else { top.high },
  }
}

pub spec fn rail_bounds(plan: Plan, rail: Rail) -> Bounds {
  (left, right) = (column_bounds(plan, rail.reach.from), column_bounds(plan, rail.reach.to))
  Bounds {
    low: if joint_at(plan, rail.row, rail.reach.from) == :rail_stops {
      left.high
    } else {
      left.low
    },
    high: if joint_at(plan, rail.row, rail.reach.to) == :rail_stops {
      right.low
    } else {
      right.high
    },
  }
}

// The middle of these bounds, in half millimeters from `start`.
pub spec fn center_from(start: Int, bounds: Bounds) -> Int { bounds.low + bounds.high - 2 * start }

// Says that an upright has a hole centered on each rail that goes through it, and no others.
pub spec fn is_drilled_for_rails(plan: Plan, index: Int, upright: Upright, piece: Piece) -> Bool {
  (every row in upright.top..=upright.bottom {
    if joint_at(plan, row, index) == :rail_through {
      any hole in piece.cut.holes { hole == center_from(piece.up, row_bounds(plan, row)) }
    }
  })
    and every hole in piece.cut.holes {
      any row in upright.top..=upright.bottom {
        joint_at(plan, row, index) == :rail_through
          and hole == center_from(piece.up, row_bounds(plan, row))
      }
    }
}

pub spec fn is_drilled_for_uprights(plan: Plan, rail: Rail, piece: Piece) -> Bool {
  (every index in rail.reach.from..=rail.reach.to {
    if joint_at(plan, rail.row, index) == :upright_through {
      any hole in piece.cut.holes {
        hole == center_from(piece.across, column_bounds(plan, index))
      }
    }
  })
    and every hole in piece.cut.holes {
      any index in rail.reach.from..=rail.reach.to {
        joint_at(plan, rail.row, index) == :upright_through
          and hole == center_from(piece.across, column_bounds(plan, index))
      }
    }
}

pub spec fn is_piece_for_upright(plan: Plan, index: Int, upright: Upright, piece: Piece) -> Bool {
  plan.fit.gate.columns.get(index) is some(column)
    and piece.cut.kind == :upright(column.stock)
    and piece.across == column_bounds(plan, index).low
    and piece.up == upright_bounds(plan, index, upright).low
    and piece.up + piece.cut.length == upright_bounds(plan, index, upright).high
    and suits_joint(piece.cut.ends.0, joint_at(plan, upright.bottom, index))
    and suits_joint(piece.cut.ends.1, joint_at(plan, upright.top, index))
    and piece.cut.has_finial == upright.has_finial
    and is_drilled_for_rails(plan, index, upright, piece)
}

pub spec fn is_piece_for_rail(plan: Plan, rail: Rail, piece: Piece) -> Bool {
  piece.cut.kind == :rail(rail.stock)
    and piece.up == row_bounds(plan, rail.row).low
    and piece.across == rail_bounds(plan, rail).low
    and piece.across + piece.cut.length == rail_bounds(plan, rail).high
    and suits_joint(piece.cut.ends.0, joint_at(plan, rail.row, rail.reach.from))
    and suits_joint(piece.cut.ends.1, joint_at(plan, rail.row, rail.reach.to))
    and not piece.cut.has_finial
    and is_drilled_for_uprights(plan, rail, piece)
}

// A brace is as long as the diagonal of its clear panel, less any part of a millimeter.
pub spec fn is_piece_for_brace(plan: Plan, brace: Brace, piece: Piece) -> Bool {
  width = column_bounds(plan, brace.reach.to).low - piece.across
  height = row_bounds(plan, brace.top).low - piece.up
  length = piece.cut.length
  piece.cut.kind is :brace(slope, face, size)
    and slope == brace.slope
    and (face is :front) == (brace.slope is :rising)
    and size == brace.size
    and piece.across == column_bounds(plan, brace.reach.from).high
    and piece.up == row_bounds(plan, brace.bottom).high
    and length * length <= width * width + height * height < (length + 1) * (length + 1)
}

// A scroll fills its gap, at the middle of its row, and has just enough strip.
pub spec fn is_piece_for_scroll(plan: Plan, scroll: Scroll, piece: Piece) -> Bool {
  piece.cut.kind is :scroll(shape, width)
    and shape == scroll.shape
    and piece.across == column_bounds(plan, scroll.reach.from).high
    and piece.across + width == column_bounds(plan, scroll.reach.to).low
    and center_from(piece.up, row_bounds(plan, scroll.row)).abs() <= 1
    and 0 <= 100 * piece.cut.length - width * scroll.percent < 100
}

// An upright, and the number of its column.
pub spec data Standing { index: Int, upright: Upright }

// Lists the uprights, column by column.
pub spec fn uprights_in(columns: [Column]) -> [Standing] {
  last = columns.last() else return []
  index = columns.size - 1
  uprights_in(columns[..index]) + last.uprights.map(upright => Standing { index, upright })
}

// Says that the list is a piece for each rail, upright, brace and scroll in turn, and nothing else.
pub spec fn lists_each_piece(plan: Plan, pieces: [Piece]) -> Bool {
  gate = plan.fit.gate
  uprights = uprights_in(gate.columns)
  first_brace = gate.rails.size + uprights.size
  first_scroll = first_brace + gate.braces.size
  pieces.size == first_scroll + gate.scrolls.size
    and (every at, rail in gate.rails { is_piece_for_rail(plan, rail, pieces[at]) })
    and (every at, one in uprights {
      is_piece_for_upright(plan, one.index, one.upright, pieces[gate.rails.size + at])
    })
    and (every at, brace in gate.braces {
      is_piece_for_brace(plan, brace, pieces[first_brace + at])
    })
    and every at, scroll in gate.scrolls {
      is_piece_for_scroll(plan, scroll, pieces[first_scroll + at])
    }
}

// Says that two pieces are cut and placed alike, except that a brace slopes the other way.
pub spec fn is_mirror_image(piece: Piece, image: Piece) -> Bool {
  :brace(slope, face, size) = piece.cut.kind else return image == piece
  image.cut.kind is :brace(new_slope, new_face, new_size)
    and new_slope != slope
    and new_face == face
    and new_size == size
    and piece == Piece { ..image, cut: Cut { ..image.cut, kind: piece.cut.kind } }
}
