// Keeps the gate's two edges whole. A break in an inner upright is measured as a gap, but one at an
// edge has nothing beyond it to measure to.
import ./fidelity { has_all_that_is_drawn, has_upright_metal }
import ./gaps { has_metal }
import ./gate { Column, Gate, are_in_order }
import ./sketch { Cell, Sketch }
import ./soundness { is_sound, junction_in }

// Says that the outermost upright on each side is one piece.
pub spec fn has_whole_edges(columns: [Column]) -> Bool {
  every index, column in columns {
    if index == 0 or index == columns.size - 1 { column.uprights.size == 1 }
  }
}

// Says that this level is below one of the column's pieces and above another, and not in any.
spec fn is_broken_at(column: Column, level: Int) -> Bool {
  not has_metal(column, level)
    and (any upper in column.uprights { 2 * upper.bottom < level })
    and any lower in column.uprights { level < 2 * lower.top }
}

spec fn has_upright_each_side(columns: [Column], index: Int, level: Int) -> Bool {
  (any left, column in columns { left < index and has_metal(column, level) })
    and any right, column in columns { index < right and has_metal(column, level) }
}

// Says that each break has an upright on each side of it, for its whole height.
pub spec fn has_no_open_break(columns: [Column]) -> Bool {
  every index, column in columns {
    every level: Int {
      if is_broken_at(column, level) { has_upright_each_side(columns, index, level) }
    }
  }
}

// Says that a column of the drawing has metal in every row from its first symbol to its last.
spec fn is_drawn_whole(sketch: Sketch, column: Int) -> Bool {
  every top: Int, bottom: Int {
    if has_upright_metal(sketch, top, column) and has_upright_metal(sketch, bottom, column) {
      every row in top..bottom { has_upright_metal(sketch, row, column) }
    }
  }
}

// Says that each column is drawn whole, unless there's an upright on each side of it.
pub spec fn has_drawn_edges_whole(sketch: Sketch) -> Bool {
  every column: Int {
    is_drawn_whole(sketch, column)
      or ((any row: Int, left: Int { left < column and has_upright_metal(sketch, row, left) })
        and any row: Int, right: Int { column < right and has_upright_metal(sketch, row, right) })
  }
}

fn is_metal(cell: Cell) -> Bool { cell is :upright(_) | :mark(_) }

// Returns the first row that has no metal in this column, though there's some above and below it.
fn first_break(sketch: Sketch, column: Int) -> Int? {
  claim if result is none { is_drawn_whole(sketch, column) }

  is_drawn = List.filled_by(sketch.rows.size, row => is_metal(sketch.at(row, column)))
  top = try is_drawn.find(true)
  bottom = try is_drawn.find_last_where(it => it)
  top + try is_drawn[top..bottom].find(false)
}

// Fails at the first break, in reading order, in the leftmost or the rightmost column of uprights.
pub fn check_edges(sketch: Sketch) {
  claim if succeeds { has_drawn_edges_whole(sketch) }

  left = sketch.rows.filter_map(row => row.cells.find_where(is_metal)).min() else return
  right = sketch.rows.filter_map(row => row.cells.find_last_where(is_metal)).max() else return
  breaks = [left, right].filter_map(column => (try first_break(sketch, column), column))
  if breaks.min() is some((row, column)) {
    fail sketch.place(row, column)
      .problem("an outermost upright has to be one piece, and this one has a break")
  }
}

// No rail goes on past an outermost upright, so none cuts it in two.
proof fn is_one_piece(sketch: Sketch, gate: Gate, index: Int) {
  require has_drawn_edges_whole(sketch) and has_all_that_is_drawn(sketch, gate)
  require is_sound(gate) and are_in_order(gate.columns)
  require gate.columns.size > 0 and (index == 0 or index == gate.columns.size - 1)
  claim gate.columns[index].uprights.size == 1

  column = gate.columns[index]
  prove column.uprights.size > 0
  prove is_drawn_whole(sketch, column.drawn_at)

  // Two pieces would have to meet at a rail that goes on to both sides.
  if column.uprights.size > 1 {
    (upper, lower) = (column.uprights[0], column.uprights[1])
    prove has_upright_metal(sketch, upper.bottom, column.drawn_at)
      and has_upright_metal(sketch, lower.top + 1, column.drawn_at)
    prove has_upright_metal(sketch, upper.bottom + 1, column.drawn_at)
    prove upper.bottom == lower.top
    prove junction_in(column, lower.top) is some(met) and met.passes_rail()
  }
}

pub proof fn edges_are_whole(sketch: Sketch, gate: Gate) {
  require has_drawn_edges_whole(sketch) and has_all_that_is_drawn(sketch, gate)
  require is_sound(gate) and are_in_order(gate.columns)
  claim has_whole_edges(gate.columns)

  if gate.columns.size > 0 {
    is_one_piece(sketch, gate, 0)
    is_one_piece(sketch, gate, gate.columns.size - 1)
  }
}
