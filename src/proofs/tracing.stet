// The terms and lemmas that the proofs of tracing use along the way.
part of tracing

// Says that what's drawn here is attached at the sides where it has to be.
spec fn is_attached(sketch: Sketch, row: Int, column: Int) -> Bool {
  match sketch.at(row, column) {
    :upright(_) =>
      has_upright_metal(sketch, row - 1, column) or has_upright_metal(sketch, row + 1, column)
    :rail(_) => has_rail_metal(sketch, row, column - 1) and has_rail_metal(sketch, row, column + 1)
    :finial => sketch.at(row + 1, column) is :upright(_)
    else => true
  }
}

spec fn has_rail_metal(sketch: Sketch, row: Int, column: Int) -> Bool {
  sketch.at(row, column) is :rail(_) | :mark(_)
}

// Says that the steps along a row agree with the columns that they cross, and only break at those.
spec fn agree(steps: [Step], row: Int, columns: [Column]) -> Bool {
  (every column in columns {
    (if junction_in(column, row) is some(met) {
      is_linked(steps, column.drawn_at - 1) == (met.arms.left is not none)
        and is_linked(steps, column.drawn_at) == (met.arms.right is not none)
        and is_unbroken(steps, column.drawn_at) == met.passes_rail()
    }) and (if is_unbroken(steps, column.drawn_at) { lets_rail_by(column, row) })
  })
    and every at in 0..steps.size {
      if steps[at] != :empty and not is_unbroken(steps, at) {
        any column in columns {
          column.drawn_at == at and junction_in(column, row) is not none
        }
      }
    }
}

spec fn lies_along(columns: [Column], reach: Reach, run: Run) -> Bool {
  0 <= reach.from < reach.to < columns.size
    and columns[reach.from].drawn_at == run.from
    and columns[reach.to].drawn_at == run.to
}

proof fn finds_bars_and_finials(sketch: Sketch, columns: [Column]) {
  require has_drawn_columns(sketch, columns)
  require every row: Int, column: Int { is_attached(sketch, row, column) }
  claim has_drawn_bars_and_finials(sketch, columns)
}

proof fn has_drawn_stock(sketch: Sketch, columns: [Column], rails: [Rail], rail: Rail) {
  require has_drawn_columns(sketch, columns) and has_one_stock_per_row(rails) and rails.has(rail)
  require 0 <= rail.row < sketch.rows.size and has_drawn_rails(sketch, columns, rails, rail.row)
  claim has_stock_of_its_arms(columns, rail)
}
