// Keeps the gate's two edges whole. A break between two uprights is measured as a gap, but one at
// an edge has nothing beyond it to measure to. Past the end of a short upright, the next is the
// edge.
import ./fidelity { has_all_that_is_drawn, has_drawn_columns, has_upright_metal }
import ./gaps { has_metal }
import ./gate { Column, Gate, are_in_order }
import ./section { Section, keeps_sides }
import ./sketch { Cell, Sketch }
import ./soundness { is_sound, junction_in }

// Says that the outermost upright on each side is one piece.
pub spec fn has_whole_edges(columns: [Column]) -> Bool {
  every index, column in columns {
    if index == 0 or index == columns.size - 1 { column.uprights.size == 1 }
  }
}

// Says that this level is below one of the column's pieces and above another, and not in any.
spec fn is_broken_at(column: Column, level: Int) -> Bool {
  not has_metal(column, level)
    and (any upper in column.uprights { 2 * upper.bottom < level })
    and any lower in column.uprights { level < 2 * lower.top }
}

spec fn has_upright_each_side(columns: [Column], index: Int, level: Int) -> Bool {
  (any left, column in columns { left < index and has_metal(column, level) })
    and any right, column in columns { index < right and has_metal(column, level) }
}

// Says that each break has an upright on each side of it, for its whole height.
pub spec fn has_no_open_break(columns: [Column]) -> Bool {
  every index, column in columns {
    every level: Int {
      if is_broken_at(column, level) { has_upright_each_side(columns, index, level) }
    }
  }
}

// Says that an upright is drawn from this row down to the next.
spec fn is_drawn_under(sketch: Sketch, row: Int, column: Int) -> Bool {
  has_upright_metal(sketch, row, column) and has_upright_metal(sketch, row + 1, column)
}

// Says that this column goes down from the row, or else that one on each side of it does.
spec fn is_closed_under(sketch: Sketch, row: Int, column: Int) -> Bool {
  (any left: Int { left <= column and is_drawn_under(sketch, row, left) })
    and any right: Int { column <= right and is_drawn_under(sketch, row, right) }
}

// Says that from its first symbol to its last, a column has metal or an upright on each side.
spec fn is_drawn_closed(sketch: Sketch, column: Int) -> Bool {
  every top: Int, bottom: Int {
    if has_upright_metal(sketch, top, column) and has_upright_metal(sketch, bottom, column) {
      every row in top..bottom { is_closed_under(sketch, row, column) }
    }
  }
}

pub spec fn has_no_drawn_notch(sketch: Sketch) -> Bool {
  every column: Int { is_drawn_closed(sketch, column) }
}

fn is_metal(cell: Cell) -> Bool { cell is :upright(_) | :mark(_) }

// The leftmost and rightmost columns of the drawing that go from one row down to the next.
data Sides { left: Int, right: Int }

spec fn are_drawn_under(sketch: Sketch, row: Int, sides: Sides?) -> Bool {
  if sides is some(found) {
    is_drawn_under(sketch, row, found.left) and is_drawn_under(sketch, row, found.right)
  }
}

fn sides_under(sketch: Sketch, row: Int) -> Sides? {
  claim are_drawn_under(sketch, row, result)

  goes_down = List.filled_by(sketch.rows[row].cells.size, column => {
    is_metal(sketch.at(row, column)) and is_metal(sketch.at(row + 1, column))
  })

  Sides { left: try goes_down.find(true), right: try goes_down.find_last_where(it => it) }
}

// Returns the row of the first missing symbol of this column's first break that's open to a side.
fn first_open_break(sketch: Sketch, sides: [Sides?], column: Int) -> Int? {
  proved require every row, under in sides { are_drawn_under(sketch, row, under) }
  claim if result is none { is_drawn_closed(sketch, column) }

  is_drawn = List.filled_by(sketch.rows.size, row => is_metal(sketch.at(row, column)))
  top = try is_drawn.find(true)
  bottom = try is_drawn.find_last_where(it => it)
  var last_drawn = top
  for row in top..bottom {
    invariant every done in top..row { is_closed_under(sketch, done, column) }

    if is_drawn[row] { last_drawn = row }

    // Where the column has metal, it may be one of the two sides itself.
    is_inside = sides[row] is some(under) and under.left <= column <= under.right
    if not is_inside { return last_drawn + 1 }
  }

  none
}

// Fails at the first break, in reading order, that lacks an upright on one side at any height.
pub fn check_edges(sketch: Sketch) {
  claim if succeeds { has_no_drawn_notch(sketch) }

  left = sketch.rows.filter_map(row => row.cells.find_where(is_metal)).min() else return
  right = sketch.rows.filter_map(row => row.cells.find_last_where(is_metal)).max() else return
  sides = List.filled_by(sketch.rows.size, row => sides_under(sketch, row))
  var breaks = List<(Int, Int)>()
  for column in left..right + 1 {
    invariant if breaks.is_empty() {
      every done in left..column { is_drawn_closed(sketch, done) }
    }

    if first_open_break(sketch, sides, column) is some(row) { breaks.push((row, column)) }
  }

  (row, column) = breaks.min() else return
  fail sketch.place(row, column).problem(
    if column == left or column == right {
      "an outermost upright has to be one piece, and this one has a break"
    } else {
      "this upright has a break that's open to the gate's side"
    }
  )
}

// No rail goes on past an outermost upright, so none cuts it in two.
proof fn is_one_piece(sketch: Sketch, gate: Gate, index: Int) {
  require has_no_drawn_notch(sketch) and has_all_that_is_drawn(sketch, gate)
  require is_sound(gate) and are_in_order(gate.columns)
  require gate.columns.size > 0 and (index == 0 or index == gate.columns.size - 1)
  claim gate.columns[index].uprights.size == 1

  column = gate.columns[index]
  prove column.uprights.size > 0
  prove is_drawn_closed(sketch, column.drawn_at)

  // Two pieces would have to meet at a rail that goes on to both sides.
  if column.uprights.size > 1 {
    (upper, lower) = (column.uprights[0], column.uprights[1])
    prove has_upright_metal(sketch, upper.bottom, column.drawn_at)
      and has_upright_metal(sketch, lower.top + 1, column.drawn_at)
    prove is_closed_under(sketch, upper.bottom, column.drawn_at)
    prove every drawn_at: Int {
      if has_upright_metal(sketch, upper.bottom, drawn_at) {
        gate.columns[0].drawn_at <= drawn_at <= gate.columns[gate.columns.size - 1].drawn_at
      }
    }

    prove has_upright_metal(sketch, upper.bottom + 1, column.drawn_at)
    prove upper.bottom == lower.top
    prove junction_in(column, lower.top) is some(met) and met.passes_rail()
  }
}

// An upright that's drawn under a row stands at both the row's level and the one below.
proof fn is_enclosed(sketch: Sketch, gate: Gate, index: Int, level: Int) {
  require has_no_drawn_notch(sketch) and has_drawn_columns(sketch, gate.columns)
  require are_in_order(gate.columns)
  require 0 <= index < gate.columns.size and is_broken_at(gate.columns[index], level)
  claim has_upright_each_side(gate.columns, index, level)

  (column, row) = (gate.columns[index], level / 2)
  prove every upright in column.uprights {
    is_drawn_under(sketch, upright.top, column.drawn_at)
      and is_drawn_under(sketch, upright.bottom - 1, column.drawn_at)
  }

  prove is_drawn_closed(sketch, column.drawn_at)
  prove 0 <= row < sketch.rows.size
  prove is_closed_under(sketch, row, column.drawn_at)
  prove every drawn_at: Int {
    if is_drawn_under(sketch, row, drawn_at) {
      any other in gate.columns { other.drawn_at == drawn_at and has_metal(other, level) }
    }
  }
}

pub proof fn edges_are_whole(sketch: Sketch, gate: Gate) {
  require has_no_drawn_notch(sketch) and has_all_that_is_drawn(sketch, gate)
  require is_sound(gate) and are_in_order(gate.columns)
  claim has_whole_edges(gate.columns) and has_no_open_break(gate.columns)

  if gate.columns.size > 0 {
    is_one_piece(sketch, gate, 0)
    is_one_piece(sketch, gate, gate.columns.size - 1)
  }

  prove every index, column in gate.columns {
    every level: Int {
      if is_broken_at(column, level) { has_upright_each_side(gate.columns, index, level) }
    }
  } by {
    is_enclosed(sketch, gate, index, level)
  }
}

// Each copy of a column has a copy of all that's drawn to its left, and of all that's to its right.
pub proof fn repeats_open_no_break(
  section: Section,
  drawn: [Column],
  copies: Int,
  columns: [Column],
) {
  require section.last < drawn.size and copies >= 1
  require has_no_open_break(drawn) and section.repeats_columns(drawn, copies, columns)
  claim has_no_open_break(columns)

  prove every index, column in columns {
    every level: Int {
      if is_broken_at(column, level) { has_upright_each_side(columns, index, level) }
    }
  } by {
    source = section.source(copies, index)
    prove has_upright_each_side(drawn, source, level)
    keeps_sides(section, drawn, copies, columns, index)
  }
}
