// Shows that a list which has each piece of a sound gate goes together.
part of fit_up

proof fn finds_uprights(columns: [Column]) {
  claim every one in uprights_in(columns) {
    0 <= one.index < columns.size and columns[one.index].uprights.has(one.upright)
  }

  claim every index, column in columns {
    every upright in column.uprights { uprights_in(columns).has(Standing { index, upright }) }
  }

  if columns.size > 0 { finds_uprights(columns[..columns.size - 1]) }
}

proof fn columns_are_apart(plan: Plan, left: Int, right: Int) {
  require 0 <= left < right < plan.fit.gate.columns.size
  claim column_bounds(plan, left).low
    < column_bounds(plan, left).high
    < column_bounds(plan, right).low
    < column_bounds(plan, right).high
}

proof fn rows_are_apart(plan: Plan, upper: Int, lower: Int) {
  require upper < lower and plan.heights.has(upper) and plan.heights.has(lower)
  claim row_bounds(plan, lower).low
    <= row_bounds(plan, lower).high
    < row_bounds(plan, upper).low
    <= row_bounds(plan, upper).high
}

// Says how an upright's ends compare with one of its rows.
spec fn spans_row(plan: Plan, piece: Piece, index: Int, upright: Upright, row: Int) -> Bool {
  (bounds, up, joint) = (lengthwise(piece), row_bounds(plan, row), joint_at(plan, row, index))
  stands_in(plan, piece, index)
    and (if row < upright.bottom {
      bounds.low < up.low
    } else {
      bounds.low == if joint == :upright_stops { up.high } else { up.low }
    })
    and (if row > upright.top {
      bounds.high > up.high
    } else {
      bounds.high == if joint == :upright_stops { up.low } else { up.high }
    })
}

spec fn spans_column(plan: Plan, piece: Piece, rail: Rail, index: Int) -> Bool {
  (bounds, across, joint) =
    (lengthwise(piece), column_bounds(plan, index), joint_at(plan, rail.row, index))
  lies_in(plan, piece, rail.row)
    and (if index > rail.reach.from {
      bounds.low < across.low
    } else {
      bounds.low == if joint == :rail_stops { across.high } else { across.low }
    })
    and (if index < rail.reach.to {
      bounds.high > across.high
    } else {
      bounds.high == if joint == :rail_stops { across.low } else { across.high }
    })
}

proof fn upright_spans(plan: Plan, piece: Piece, index: Int, upright: Upright, row: Int) {
  require 0 <= index < plan.fit.gate.columns.size
    and plan.fit.gate.columns[index].uprights.has(upright)
  require is_piece_for_upright(plan, index, upright, piece) and upright.top <= row <= upright.bottom
  claim spans_row(plan, piece, index, upright, row)
}

proof fn rail_spans(plan: Plan, piece: Piece, rail: Rail, index: Int) {
  require plan.fit.gate.rails.has(rail) and is_piece_for_rail(plan, rail, piece)
  require rail.reach.from <= index <= rail.reach.to
  claim spans_column(plan, piece, rail, index)
}

// The listed upright that goes from this row to the next one down, and the part that it's for.
spec fn upright_under(plan: Plan, pieces: [Piece], index: Int, row: Int) -> (Upright, Piece) {
  require lists_each_piece(plan, pieces) and 0 <= index < plan.fit.gate.columns.size
  require any upright in plan.fit.gate.columns[index].uprights {
    upright.top <= row < upright.bottom
  }

  claim plan.fit.gate.columns[index].uprights.has(result.0)
    and result.0.top <= row < result.0.bottom
  claim pieces.has(result.1) and is_piece_for_upright(plan, index, result.0, result.1)

  proof finds_uprights(plan.fit.gate.columns)

  uprights = uprights_in(plan.fit.gate.columns)
  at = uprights.find_where(
    one => one.index == index and one.upright.top <= row < one.upright.bottom
  ) else 0
  (uprights[at].upright, pieces[plan.fit.gate.rails.size + at])
}

spec fn rail_across(plan: Plan, pieces: [Piece], row: Int, bay: Int) -> (Rail, Piece) {
  require lists_each_piece(plan, pieces) and has_rail_in(plan.fit.gate.rails, row, bay)
  claim plan.fit.gate.rails.has(result.0)
    and result.0.row == row
    and result.0.reach.from <= bay < result.0.reach.to
  claim pieces.has(result.1) and is_piece_for_rail(plan, result.0, result.1)

  at = plan.fit.gate.rails.find_where(
    rail => rail.row == row and rail.reach.from <= bay < rail.reach.to
  ) else 0
  (plan.fit.gate.rails[at], pieces[at])
}

proof fn joint_is_made(plan: Plan, pieces: [Piece], row: Int, index: Int, met: Junction) {
  require lists_each_piece(plan, pieces) and 0 <= index < plan.fit.gate.columns.size
  require junction_in(plan.fit.gate.columns[index], row) == met
  claim is_made(plan, pieces, row, index, met)

  prove met.is_proper() and joint_at(plan, row, index) == met.joint

  if met.arms.up is not none {
    (upright, piece) = upright_under(plan, pieces, index, row - 1)
    upright_spans(plan, piece, index, upright, row)
    prove (row < upright.bottom) == met.passes_upright()
  }

  if met.arms.down is not none {
    (upright, piece) = upright_under(plan, pieces, index, row)
    upright_spans(plan, piece, index, upright, row)
    prove (row > upright.top) == met.passes_upright()
  }

  if met.arms.left is not none {
    (rail, piece) = rail_across(plan, pieces, row, index - 1)
    rail_spans(plan, piece, rail, index)
    prove (index < rail.reach.to) == met.passes_rail()
  }

  if met.arms.right is not none {
    (rail, piece) = rail_across(plan, pieces, row, index)
    rail_spans(plan, piece, rail, index)
    prove (index > rail.reach.from) == met.passes_rail()
  }
}

pub proof fn every_joint_is_made(plan: Plan, pieces: [Piece]) {
  require lists_each_piece(plan, pieces)
  claim makes_every_joint(plan, pieces)

  prove every index, column in plan.fit.gate.columns {
    every row in 0..plan.fit.gate.row_count {
      if junction_in(column, row) is some(met) { is_made(plan, pieces, row, index, met) }
    }
  } by {
    if junction_in(column, row) is some(found) { joint_is_made(plan, pieces, row, index, found) }
  }
}

spec fn is_listed_upright(plan: Plan, one: Standing, piece: Piece) -> Bool {
  0 <= one.index < plan.fit.gate.columns.size
    and plan.fit.gate.columns[one.index].uprights.has(one.upright)
    and is_piece_for_upright(plan, one.index, one.upright, piece)
}

spec fn stands_before(columns: [Column], one: Standing, other: Standing) -> Bool {
  0 <= one.index <= other.index < columns.size
    and (one.index < other.index
      or one.upright.bottom < other.upright.top
      or (one.upright.bottom == other.upright.top
        and junction_in(columns[one.index], other.upright.top) is not none))
}

proof fn orders_uprights(columns: [Column]) {
  require every column in columns { are_stacked(column) }
  claim every later, one in uprights_in(columns) {
    every earlier in 0..later { stands_before(columns, uprights_in(columns)[earlier], one) }
  }

  if columns.size > 0 {
    orders_uprights(columns[..columns.size - 1])
    finds_uprights(columns[..columns.size - 1])
  }
}

proof fn uprights_are_clear(
  plan: Plan,
  one: Standing,
  piece: Piece,
  other: Standing,
  later: Piece,
) {
  require is_listed_upright(plan, one, piece) and is_listed_upright(plan, other, later)
  require stands_before(plan.fit.gate.columns, one, other)
  claim are_clear(plan, piece, later)
}

proof fn rails_are_clear(plan: Plan, one: Rail, piece: Piece, other: Rail, later: Piece) {
  require plan.fit.gate.rails.has(one) and is_piece_for_rail(plan, one, piece)
  require plan.fit.gate.rails.has(other) and is_piece_for_rail(plan, other, later)
  require comes_before(one, other)
  claim are_clear(plan, piece, later)

  // Two rails only share a column where both stop against its upright.
  if one.row == other.row and one.reach.to >= other.reach.from {
    prove one.reach.to == other.reach.from and joint_at(plan, one.row, one.reach.to) == :rail_stops
  }
}

proof fn rail_clears_upright(plan: Plan, rail: Rail, piece: Piece, one: Standing, later: Piece) {
  require plan.fit.gate.rails.has(rail) and is_piece_for_rail(plan, rail, piece)
  require is_listed_upright(plan, one, later)
  claim are_clear(plan, piece, later)

  index = one.index.clamp(rail.reach.from, rail.reach.to)
  row = rail.row.clamp(one.upright.top, one.upright.bottom)
  rail_spans(plan, piece, rail, index)
  upright_spans(plan, later, one.index, one.upright, row)
  if one.index != index {
    // The upright is off one end of the rail.
    columns_are_apart(plan, min(index, one.index), max(index, one.index))
  } else if rail.row != row {
    // The rail is above the upright, or below it.
    rows_are_apart(plan, min(row, rail.row), max(row, rail.row))
  } else {
    prove joint_at(plan, row, index) is not none and 0 <= row < plan.fit.gate.row_count
    prove if joint_at(plan, row, index) == :upright_stops {
      row == one.upright.top or row == one.upright.bottom
    }

    prove if joint_at(plan, row, index) == :rail_stops {
      index == rail.reach.from or index == rail.reach.to
    }
  }
}

proof fn pair_is_clear(plan: Plan, pieces: [Piece], earlier: Int, later: Int) {
  require lists_each_piece(plan, pieces) and 0 <= earlier < later < pieces.size
  claim are_clear(plan, pieces[earlier], pieces[later])

  gate = plan.fit.gate
  uprights = uprights_in(gate.columns)
  (one, other) = (earlier - gate.rails.size, later - gate.rails.size)
  finds_uprights(gate.columns)
  if other < 0 {
    rails_are_clear(plan, gate.rails[earlier], pieces[earlier], gate.rails[later], pieces[later])
  } else if other >= uprights.size {
    // Braces and scrolls come last, and the claim leaves them out.
    is_brace_or_scroll(plan, pieces, later)
  } else if one < 0 {
    rail_clears_upright(plan, gate.rails[earlier], pieces[earlier], uprights[other], pieces[later])
  } else {
    orders_uprights(gate.columns)
    uprights_are_clear(plan, uprights[one], pieces[earlier], uprights[other], pieces[later])
  }
}

proof fn is_brace_or_scroll(plan: Plan, pieces: [Piece], at: Int) {
  spec gate = plan.fit.gate
  spec brace = at - gate.rails.size - uprights_in(gate.columns).size

  require lists_each_piece(plan, pieces) and brace >= 0 and at < pieces.size

  claim pieces[at].cut.kind is :brace(_, _, _) | :scroll(_, _)
}

proof fn piece_is_inside(plan: Plan, pieces: [Piece], at: Int) {
  require lists_each_piece(plan, pieces) and 0 <= at < pieces.size
  claim is_inside(
    plan,
    pieces[at],
    plan.opening.width - plan.shop.hinge - plan.shop.latch,
    plan.opening.height,
  )

  finds_uprights(plan.fit.gate.columns)
}

pub proof fn nothing_clashes(plan: Plan, pieces: [Piece]) {
  require lists_each_piece(plan, pieces)
  claim has_no_clash(plan, pieces) and stays_inside(plan, pieces)

  prove every later in 0..pieces.size {
    every earlier in 0..later { are_clear(plan, pieces[earlier], pieces[later]) }
  } by {
    pair_is_clear(plan, pieces, earlier, later)
  }

  prove every at in 0..pieces.size {
    is_inside(
      plan,
      pieces[at],
      plan.opening.width - plan.shop.hinge - plan.shop.latch,
      plan.opening.height,
    )
  } by {
    piece_is_inside(plan, pieces, at)
  }
}

// Says that a height is in a row, if the level is even, or else in the space under that row.
spec fn is_at_level(plan: Plan, height: Int, level: Int) -> Bool {
  row = level.floor_div(2)
  plan.heights.has(row)
    and if level == 2 * row {
      row_bounds(plan, row).low <= height < row_bounds(plan, row).high
    } else {
      plan.heights.has(row + 1)
        and row_bounds(plan, row + 1).high <= height < row_bounds(plan, row).low
    }
}

spec fn level_of(plan: Plan, height: Int, top: Int, bottom: Int) -> Int {
  require top <= bottom and plan.heights.has(top) and plan.heights.has(bottom)
  require row_bounds(plan, bottom).low <= height < row_bounds(plan, top).high
  decreases bottom - top
  claim 2 * top <= result <= 2 * bottom and is_at_level(plan, height, result)

  if height >= row_bounds(plan, top).low { return 2 * top }
  if height >= row_bounds(plan, top + 1).high { return 2 * top + 1 }
  level_of(plan, height, top + 1, bottom)
}

// The part of the gate that a listed upright is for.
spec fn standing_for(plan: Plan, pieces: [Piece], piece: Piece) -> Standing {
  require lists_each_piece(plan, pieces) and pieces.has(piece) and piece.cut.kind is :upright(_)
  claim is_listed_upright(plan, result, piece)

  at = pieces.find(piece) else 0
  uprights = uprights_in(plan.fit.gate.columns)
  proof finds_uprights(plan.fit.gate.columns)
  proof if at >= plan.fit.gate.rails.size + uprights.size { is_brace_or_scroll(plan, pieces, at) }
  uprights[at - plan.fit.gate.rails.size]
}

proof fn reaches_level(plan: Plan, one: Standing, piece: Piece, height: Int, level: Int) {
  require is_listed_upright(plan, one, piece)
    and stands_at(piece, height)
    and is_at_level(plan, height, level)
  claim 2 * one.upright.top <= level <= 2 * one.upright.bottom
}

// A column that has metal at some level has it at each height there. In the row of a rail that its
// upright stops against, that metal is the rail's.
proof fn fills_level(
  plan: Plan,
  pieces: [Piece],
  index: Int,
  height: Int,
  level: Int,
  gap: Bounds,
) {
  require lists_each_piece(plan, pieces) and is_at_level(plan, height, level)
  require 0 <= index < plan.fit.gate.columns.size and has_metal(plan.fit.gate.columns[index], level)
  require overlap(column_bounds(plan, index), gap)
  claim any piece in pieces { is_in_the_way(plan, piece, height, gap) }

  row = level.floor_div(2)
  column = plan.fit.gate.columns[index]
  goes_down = any upright in column.uprights { upright.top <= row < upright.bottom }
  (upright, piece) = upright_under(plan, pieces, index, if goes_down { row } else { row - 1 })
  upright_spans(plan, piece, index, upright, row)
  if level == 2 * row and junction_in(column, row) is some(met) and met.joint is :upright_stops {
    joint_is_made(plan, pieces, row, index, met)
  }
}

proof fn is_within_rails(plan: Plan, pieces: [Piece], height: Int, level: Int) {
  spec rails = plan.fit.gate.rails

  require lists_each_piece(plan, pieces)
    and is_at_level(plan, height, level)
    and is_among_rails(plan, pieces, height)

  claim rails.size > 0 and 2 * rails[0].row <= level <= 2 * rails[rails.size - 1].row

  prove every at, piece in pieces {
    if piece.cut.kind is :rail(_) {
      at < rails.size
        and (if crosswise(plan, piece).low <= height { level <= 2 * rails[at].row })
        and (if height < crosswise(plan, piece).high { 2 * rails[at].row <= level })
    }
  }
}

proof fn gap_is_narrow(plan: Plan, pieces: [Piece], left: Piece, right: Piece, height: Int) {
  require lists_each_piece(plan, pieces) and pieces.has(left) and pieces.has(right)
  require leave_gap(plan, pieces, left, right, height)
  claim crosswise(plan, right).low - crosswise(plan, left).high <= plan.shop.max_gap

  (one, other) = (standing_for(plan, pieces, left), standing_for(plan, pieces, right))
  upright_spans(plan, left, one.index, one.upright, one.upright.top)
  upright_spans(plan, right, other.index, other.upright, other.upright.top)
  if one.index < other.index {
    level = level_of(plan, height, one.upright.top, one.upright.bottom)
    reaches_level(plan, other, right, height, level)
    gap = Bounds { low: crosswise(plan, left).high, high: crosswise(plan, right).low }
    prove every index in one.index + 1..other.index {
      not has_metal(plan.fit.gate.columns[index], level)
    } by {
      if has_metal(plan.fit.gate.columns[index], level) {
        fills_level(plan, pieces, index, height, level, gap)
      }
    }

    if is_among_rails(plan, pieces, height) { is_within_rails(plan, pieces, height, level) }
    prove 0 <= level < 2 * plan.fit.gate.row_count
      and is_gap(plan.fit.gate, level, one.index, other.index)
  }
}

pub proof fn gaps_are_narrow(plan: Plan, pieces: [Piece]) {
  require lists_each_piece(plan, pieces)
  claim has_no_wide_gap(plan, pieces)

  prove every height in 0..plan.opening.height {
    every left in pieces {
      every right in pieces {
        if leave_gap(plan, pieces, left, right, height) {
          crosswise(plan, right).low - crosswise(plan, left).high <= plan.shop.max_gap
        }
      }
    }
  } by {
    gap_is_narrow(plan, pieces, left, right, height)
  }
}

proof fn stands_last(
  leaf: Plan,
  pieces: [Piece],
  one: Standing,
  piece: Piece,
  height: Int,
  level: Int,
) {
  require lists_each_piece(leaf, pieces) and is_listed_upright(leaf, one, piece)
  require faces_meeting(leaf, pieces, piece, height) and is_at_level(leaf, height, level)
  claim is_last_at(leaf.fit.gate, level, one.index)
  claim crosswise(leaf, piece) == column_bounds(leaf, one.index)
  claim if is_hinge_horn(leaf.fit.gate, level, one.index) {
    is_hinge_horn_at(leaf, pieces, piece, height)
  }

  prove every index in one.index + 1..leaf.fit.gate.columns.size {
    not has_metal(leaf.fit.gate.columns[index], level)
  } by {
    if has_metal(leaf.fit.gate.columns[index], level) {
      fills_level(leaf, pieces, index, height, level, toward_meeting(leaf, piece))
    }
  }

  if is_among_rails(leaf, pieces, height) { is_within_rails(leaf, pieces, height, level) }
}
