// Shows that a list which has each piece of a sound gate goes together.
part of fit_up

proof fn finds_uprights(columns: [Column]) {
  claim every one in uprights_in(columns) {
    0 <= one.index < columns.size and columns[one.index].uprights.has(one.upright)
  }

  claim every index, column in columns {
    every upright in column.uprights { uprights_in(columns).has(Standing { index, upright }) }
  }

  if columns.size > 0 { finds_uprights(columns[..columns.size - 1]) }
}

proof fn columns_are_apart(plan: Plan, left: Int, right: Int) {
  require 0 <= left < right < plan.fit.gate.columns.size
  claim column_edges(plan, left).low
    < column_edges(plan, left).high
    < column_edges(plan, right).low
    < column_edges(plan, right).high
}

proof fn rows_are_apart(plan: Plan, upper: Int, lower: Int) {
  require upper < lower and plan.heights.has(upper) and plan.heights.has(lower)
  claim row_edges(plan, lower).low
    <= row_edges(plan, lower).high
    < row_edges(plan, upper).low
    <= row_edges(plan, upper).high
}

// Says how an upright's ends compare with one of its rows.
spec fn spans_row(plan: Plan, piece: Piece, index: Int, upright: Upright, row: Int) -> Bool {
  (edges, up, joint) = (lengthwise(piece), row_edges(plan, row), joint_at(plan, row, index))
  stands_in(plan, piece, index)
    and (if row < upright.bottom {
      edges.low < up.low
    } else {
      edges.low == if joint == :upright_stops { up.high } else { up.low }
    })
    and (if row > upright.top {
      edges.high > up.high
    } else {
      edges.high == if joint == :upright_stops { up.low } else { up.high }
    })
}

spec fn spans_column(plan: Plan, piece: Piece, rail: Rail, index: Int) -> Bool {
  (edges, across, joint) =
    (lengthwise(piece), column_edges(plan, index), joint_at(plan, rail.row, index))
  lies_in(plan, piece, rail.row)
    and (if index > rail.reach.from {
      edges.low < across.low
    } else {
      edges.low == if joint == :rail_stops { across.high } else { across.low }
    })
    and (if index < rail.reach.to {
      edges.high > across.high
    } else {
      edges.high == if joint == :rail_stops { across.low } else { across.high }
    })
}

proof fn upright_spans(plan: Plan, piece: Piece, index: Int, upright: Upright, row: Int) {
  require 0 <= index < plan.fit.gate.columns.size
    and plan.fit.gate.columns[index].uprights.has(upright)
  require is_piece_for_upright(plan, index, upright, piece) and upright.top <= row <= upright.bottom
  claim spans_row(plan, piece, index, upright, row)

  if row < upright.bottom { rows_are_apart(plan, row, upright.bottom) }
  if row > upright.top { rows_are_apart(plan, upright.top, row) }
}

proof fn rail_spans(plan: Plan, piece: Piece, rail: Rail, index: Int) {
  require plan.fit.gate.rails.has(rail) and is_piece_for_rail(plan, rail, piece)
  require rail.reach.from <= index <= rail.reach.to
  claim spans_column(plan, piece, rail, index)

  if index > rail.reach.from { columns_are_apart(plan, rail.reach.from, index) }
  if index < rail.reach.to { columns_are_apart(plan, index, rail.reach.to) }
}

// The listed upright that goes from this row to the next one down, and the part that it's for.
spec fn upright_under(plan: Plan, pieces: [Piece], index: Int, row: Int) -> (Upright, Piece) {
  require lists_each_piece(plan, pieces) and 0 <= index < plan.fit.gate.columns.size
  require any upright in plan.fit.gate.columns[index].uprights {
    upright.top <= row < upright.bottom
  }

  claim plan.fit.gate.columns[index].uprights.has(result.0)
    and result.0.top <= row < result.0.bottom
  claim pieces.has(result.1) and is_piece_for_upright(plan, index, result.0, result.1)

  proof finds_uprights(plan.fit.gate.columns)

  uprights = uprights_in(plan.fit.gate.columns)
  at = uprights.find_where(
    one => one.index == index and one.upright.top <= row < one.upright.bottom
  ) else 0
  (uprights[at].upright, pieces[plan.fit.gate.rails.size + at])
}

spec fn rail_across(plan: Plan, pieces: [Piece], row: Int, bay: Int) -> (Rail, Piece) {
  require lists_each_piece(plan, pieces) and has_rail_in(plan.fit.gate.rails, row, bay)
  claim plan.fit.gate.rails.has(result.0)
    and result.0.row == row
    and result.0.reach.from <= bay < result.0.reach.to
  claim pieces.has(result.1) and is_piece_for_rail(plan, result.0, result.1)

  at = plan.fit.gate.rails.find_where(
    rail => rail.row == row and rail.reach.from <= bay < rail.reach.to
  ) else 0
  (plan.fit.gate.rails[at], pieces[at])
}

proof fn joint_is_made(plan: Plan, pieces: [Piece], row: Int, index: Int, met: Junction) {
  require lists_each_piece(plan, pieces) and 0 <= index < plan.fit.gate.columns.size
  require junction_in(plan.fit.gate.columns[index], row) == met
  claim is_made(plan, pieces, row, index, met)

  prove met.is_proper() and joint_at(plan, row, index) == met.joint

  if met.arms.up is not none {
    (upright, piece) = upright_under(plan, pieces, index, row - 1)
    upright_spans(plan, piece, index, upright, row)
    prove (row < upright.bottom) == met.passes_upright()
  }

  if met.arms.down is not none {
    (upright, piece) = upright_under(plan, pieces, index, row)
    upright_spans(plan, piece, index, upright, row)
    prove (row > upright.top) == met.passes_upright()
  }

  if met.arms.left is not none {
    (rail, piece) = rail_across(plan, pieces, row, index - 1)
    rail_spans(plan, piece, rail, index)
    prove (index < rail.reach.to) == met.passes_rail()
  }

  if met.arms.right is not none {
    (rail, piece) = rail_across(plan, pieces, row, index)
    rail_spans(plan, piece, rail, index)
    prove (index > rail.reach.from) == met.passes_rail()
  }
}

pub proof fn every_joint_is_made(plan: Plan, pieces: [Piece]) {
  require lists_each_piece(plan, pieces)
  claim makes_every_joint(plan, pieces)

  prove every index, column in plan.fit.gate.columns {
    every row in 0..plan.fit.gate.row_count {
      if junction_in(column, row) is some(met) { is_made(plan, pieces, row, index, met) }
    }
  } by {
    if junction_in(column, row) is some(found) { joint_is_made(plan, pieces, row, index, found) }
  }
}
