// Shows that a drawing whose breaks were checked gives a gate with no open break, however often its
// section is repeated.
part of breaks

// Says that an upright is drawn from this row down to the next.
spec fn is_drawn_under(sketch: Sketch, row: Int, column: Int) -> Bool {
  has_upright_metal(sketch, row, column) and has_upright_metal(sketch, row + 1, column)
}

// Says that this column goes down from the row, or else that one on each side of it does.
spec fn is_closed_under(sketch: Sketch, row: Int, column: Int) -> Bool {
  (any left: Int { left <= column and is_drawn_under(sketch, row, left) })
    and any right: Int { column <= right and is_drawn_under(sketch, row, right) }
}

// Says that from its first symbol to its last, a column has metal or an upright on each side.
spec fn is_drawn_closed(sketch: Sketch, column: Int) -> Bool {
  every top: Int, bottom: Int {
    if has_upright_metal(sketch, top, column) and has_upright_metal(sketch, bottom, column) {
      every row in top..bottom { is_closed_under(sketch, row, column) }
    }
  }
}

pub spec fn has_no_drawn_open_break(sketch: Sketch) -> Bool {
  every column: Int { is_drawn_closed(sketch, column) }
}

spec fn are_drawn_under(sketch: Sketch, row: Int, sides: Sides?) -> Bool {
  if sides is some(found) {
    is_drawn_under(sketch, row, found.left) and is_drawn_under(sketch, row, found.right)
  }
}

// No rail goes on past an outermost upright, so none cuts it in two.
proof fn is_one_piece(sketch: Sketch, gate: Gate, index: Int) {
  require has_no_drawn_open_break(sketch) and has_all_that_is_drawn(sketch, gate)
  require is_sound(gate) and are_in_order(gate.columns)
  require gate.columns.size > 0 and (index == 0 or index == gate.columns.size - 1)
  claim gate.columns[index].uprights.size == 1

  column = gate.columns[index]

  // Two pieces would have to meet at a rail that goes on to both sides.
  if column.uprights.size > 1 {
    (upper, lower) = (column.uprights[0], column.uprights[1])
    prove has_upright_metal(sketch, upper.bottom, column.drawn_at)
      and has_upright_metal(sketch, lower.top + 1, column.drawn_at)
    prove is_closed_under(sketch, upper.bottom, column.drawn_at)
    prove every drawn_at: Int {
      if has_upright_metal(sketch, upper.bottom, drawn_at) {
        gate.columns[0].drawn_at <= drawn_at <= gate.columns[gate.columns.size - 1].drawn_at
      }
    }

    prove has_upright_metal(sketch, upper.bottom + 1, column.drawn_at)
    prove upper.bottom == lower.top
    prove junction_in(column, lower.top) is some(met) and met.passes_rail()
  }
}

// An upright that's drawn under a row stands at both the row's level and the one below.
proof fn is_enclosed(sketch: Sketch, gate: Gate, index: Int, level: Int) {
  require has_no_drawn_open_break(sketch) and has_drawn_columns(sketch, gate.columns)
  require are_in_order(gate.columns)
  require 0 <= index < gate.columns.size and is_broken_at(gate.columns[index], level)
  claim has_upright_each_side(gate.columns, index, level)

  (column, row) = (gate.columns[index], level / 2)
  prove every upright in column.uprights {
    is_drawn_under(sketch, upright.top, column.drawn_at)
      and is_drawn_under(sketch, upright.bottom - 1, column.drawn_at)
  }

  prove is_drawn_closed(sketch, column.drawn_at)
  prove 0 <= row < sketch.rows.size
  prove is_closed_under(sketch, row, column.drawn_at)
  prove every drawn_at: Int {
    if is_drawn_under(sketch, row, drawn_at) {
      any other in gate.columns { other.drawn_at == drawn_at and has_metal(other, level) }
    }
  }
}

pub proof fn breaks_are_closed(sketch: Sketch, gate: Gate) {
  require has_no_drawn_open_break(sketch) and has_all_that_is_drawn(sketch, gate)
  require is_sound(gate) and are_in_order(gate.columns)
  claim has_whole_edges(gate.columns) and has_no_open_break(gate.columns)

  if gate.columns.size > 0 {
    is_one_piece(sketch, gate, 0)
    is_one_piece(sketch, gate, gate.columns.size - 1)
  }

  prove every index, column in gate.columns {
    every level: Int {
      if is_broken_at(column, level) { has_upright_each_side(gate.columns, index, level) }
    }
  } by {
    is_enclosed(sketch, gate, index, level)
  }
}

// Each copy of a column has a copy of all that's drawn to its left, and of all that's to its right.
pub proof fn copies_open_no_break(
  section: Section,
  drawn: [Column],
  copies: Int,
  columns: [Column],
) {
  require section.last < drawn.size and copies >= 1
  require has_no_open_break(drawn) and section.repeats_columns(drawn, copies, columns)
  claim has_no_open_break(columns)

  prove every index, column in columns {
    every level: Int {
      if is_broken_at(column, level) { has_upright_each_side(columns, index, level) }
    }
  } by {
    keeps_sides(section, drawn, copies, columns, index)
  }
}
