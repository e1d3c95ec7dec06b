// Says what it takes for a gate to have all that's in its drawing.
import ./gate { Column, Rail, Reach }
import ./junction { is_read_from }
import ./sketch { Sketch }

pub spec fn has_upright_metal(sketch: Sketch, row: Int, drawn_at: Int) -> Bool {
  sketch.at(row, drawn_at) is :upright(_) | :mark(_)
}

// Says that a column has the junctions that are drawn in it.
pub spec fn has_drawn_junctions(sketch: Sketch, column: Column) -> Bool {
  column.junctions.size == sketch.rows.size and every row in 0..sketch.rows.size {
    is_read_from(sketch, row, column.drawn_at, column.junctions[row])
  }
}

// Says that a column's uprights go from one row to the next just where the drawing has metal in
// both.
pub spec fn has_drawn_uprights(sketch: Sketch, column: Column) -> Bool {
  every row in 0..sketch.rows.size {
    (has_upright_metal(sketch, row, column.drawn_at)
        and has_upright_metal(sketch, row + 1, column.drawn_at))
      == any upright in column.uprights { upright.top <= row < upright.bottom }
  }
}

pub spec fn is_as_drawn(sketch: Sketch, column: Column) -> Bool {
  has_drawn_junctions(sketch, column)
    and has_drawn_uprights(sketch, column)
    and (every row in 0..sketch.rows.size {
      if sketch.at(row, column.drawn_at) is :upright(stock) { stock == column.stock }
    })
    and every upright in column.uprights {
      0 <= upright.top < upright.bottom < sketch.rows.size
        and upright.has_finial == (sketch.at(upright.top - 1, column.drawn_at) is :finial)
    }
}

// Says that each column is as it's drawn, and that there's one wherever an upright or a mark is.
pub spec fn has_drawn_columns(sketch: Sketch, columns: [Column]) -> Bool {
  (every column in columns { is_as_drawn(sketch, column) }) and every row: Int, drawn_at: Int {
    if has_upright_metal(sketch, row, drawn_at) {
      any column in columns { column.drawn_at == drawn_at }
    }
  }
}

// Says that this column of the drawing is between the two ends of a reach.
pub spec fn is_within(columns: [Column], reach: Reach, drawn_at: Int) -> Bool {
  0 <= reach.from < reach.to < columns.size
    and columns[reach.from].drawn_at < drawn_at < columns[reach.to].drawn_at
}

// Says that each - and = in this row is part of a rail of that stock.
pub spec fn has_drawn_rails(sketch: Sketch, columns: [Column], rails: [Rail], row: Int) -> Bool {
  every drawn_at: Int {
    if sketch.at(row, drawn_at) is :rail(stock) {
      any rail in rails {
        rail.row == row and rail.stock == stock and is_within(columns, rail.reach, drawn_at)
      }
    }
  }
}
