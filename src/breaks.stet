// Refuses a break that's open to the gate's side. A break is the space from one piece of a column
// to the next below it. With an upright on each side it's measured as a gap, but otherwise there's
// nothing to measure to. So an outermost upright can have no break at all.
part proofs/breaks

import ./fidelity { has_all_that_is_drawn, has_drawn_columns, has_upright_metal }
import ./gaps { has_metal }
import ./gate { Column, Gate, are_in_order }
import ./section { Section, keeps_sides }
import ./sketch { Cell, Sketch }
import ./soundness { is_sound, junction_in }

// Says that the outermost upright on each side is one piece.
pub spec fn has_whole_edges(columns: [Column]) -> Bool {
  every index, column in columns {
    if index == 0 or index == columns.size - 1 { column.uprights.size == 1 }
  }
}

// Says that this level is below one of the column's pieces and above another, and not in any.
spec fn is_broken_at(column: Column, level: Int) -> Bool {
  not has_metal(column, level)
    and (any upper in column.uprights { 2 * upper.bottom < level })
    and any lower in column.uprights { level < 2 * lower.top }
}

spec fn has_upright_each_side(columns: [Column], index: Int, level: Int) -> Bool {
  (any left, column in columns { left < index and has_metal(column, level) })
    and any right, column in columns { index < right and has_metal(column, level) }
}

// Says that each break has an upright on each side of it, for its whole height.
pub spec fn has_no_open_break(columns: [Column]) -> Bool {
  every index, column in columns {
    every level: Int {
      if is_broken_at(column, level) { has_upright_each_side(columns, index, level) }
    }
  }
}

fn is_metal(cell: Cell) -> Bool { cell is :upright(_) | :mark(_) }

// The leftmost and rightmost columns of the drawing that go from one row down to the next.
data Sides { left: Int, right: Int }

fn sides_under(sketch: Sketch, row: Int) -> Sides? {
  claim are_drawn_under(sketch, row, result)

  goes_down = List.filled_by(sketch.rows[row].cells.size, column => {
    is_metal(sketch.at(row, column)) and is_metal(sketch.at(row + 1, column))
  })

  Sides { left: try goes_down.find(true), right: try goes_down.find_last_where(it => it) }
}

// Returns the row of the first missing symbol of this column's first break that's open to a side.
fn first_open_break(sketch: Sketch, sides: [Sides?], column: Int) -> Int? {
  proved require every row, under in sides { are_drawn_under(sketch, row, under) }
  claim if result is none { is_drawn_closed(sketch, column) }

  is_drawn = List.filled_by(sketch.rows.size, row => is_metal(sketch.at(row, column)))
  top = try is_drawn.find(true)
  bottom = try is_drawn.find_last_where(it => it)
  var last_drawn = top
  for row in top..bottom {
    invariant every done in top..row { is_closed_under(sketch, done, column) }

    if is_drawn[row] { last_drawn = row }

    // Where the column has metal, it may be one of the two sides itself.
    is_inside = sides[row] is some(under) and under.left <= column <= under.right
    if not is_inside { return last_drawn + 1 }
  }

  none
}

// Fails at the first break, in reading order, that lacks an upright on one side at any height.
pub fn check_breaks(sketch: Sketch) {
  claim if succeeds { has_no_drawn_open_break(sketch) }

  left = sketch.rows.filter_map(row => row.cells.find_where(is_metal)).min() else return
  right = sketch.rows.filter_map(row => row.cells.find_last_where(is_metal)).max() else return
  sides = List.filled_by(sketch.rows.size, row => sides_under(sketch, row))
  var breaks = List<(Int, Int)>()
  for column in left..right + 1 {
    invariant if breaks.is_empty() {
      every done in left..column { is_drawn_closed(sketch, done) }
    }

    if first_open_break(sketch, sides, column) is some(row) { breaks.push((row, column)) }
  }

  (row, column) = breaks.min() else return
  fail sketch.place(row, column).problem(
    if column == left or column == right {
      "an outermost upright has to be one piece, and this one has a break"
    } else {
      "this upright has a break that's open to the gate's side"
    }
  )
}
