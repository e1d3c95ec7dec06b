// Says what it takes for a gate to have all that's in its drawing.
import ./gate { Brace, Column, Gate, Rail, Reach, Scroll }
import ./junction { is_read_from }
import ./problem { Place }
import ./sketch { Sketch, Slope }

pub spec fn has_upright_metal(sketch: Sketch, row: Int, drawn_at: Int) -> Bool {
  sketch.at(row, drawn_at) is :upright(_) | :mark(_)
}

// Says that a column has the junctions that are drawn in it.
pub spec fn has_drawn_junctions(sketch: Sketch, column: Column) -> Bool {
  column.junctions.size == sketch.rows.size and every row in 0..sketch.rows.size {
    is_read_from(sketch, row, column.drawn_at, column.junctions[row])
  }
}

// Says that a column's uprights go from one row to the next just where the drawing has metal in
// both.
pub spec fn has_drawn_uprights(sketch: Sketch, column: Column) -> Bool {
  every row in 0..sketch.rows.size {
    (has_upright_metal(sketch, row, column.drawn_at)
        and has_upright_metal(sketch, row + 1, column.drawn_at))
      == any upright in column.uprights { upright.top <= row < upright.bottom }
  }
}

pub spec fn is_as_drawn(sketch: Sketch, column: Column) -> Bool {
  has_drawn_junctions(sketch, column)
    and has_drawn_uprights(sketch, column)
    and (any row in 0..sketch.rows.size { sketch.at(row, column.drawn_at) is :upright(_) })
    and (every row in 0..sketch.rows.size {
      if sketch.at(row, column.drawn_at) is :upright(stock) { stock == column.stock }
    })
    and every upright in column.uprights {
      0 <= upright.top < upright.bottom < sketch.rows.size
        and upright.has_finial == (sketch.at(upright.top - 1, column.drawn_at) is :finial)
    }
}

// Says that each column is as it's drawn, and that there's one wherever an upright or a mark is.
pub spec fn has_drawn_columns(sketch: Sketch, columns: [Column]) -> Bool {
  (every column in columns { is_as_drawn(sketch, column) }) and every row: Int, drawn_at: Int {
    if has_upright_metal(sketch, row, drawn_at) {
      any column in columns { column.drawn_at == drawn_at }
    }
  }
}

// Says that this column of the drawing is between the two ends of a reach.
pub spec fn is_within(columns: [Column], reach: Reach, drawn_at: Int) -> Bool {
  0 <= reach.from < reach.to < columns.size
    and columns[reach.from].drawn_at < drawn_at < columns[reach.to].drawn_at
}

// Says that each - and = in this row is part of a rail of that stock.
pub spec fn has_drawn_rails(sketch: Sketch, columns: [Column], rails: [Rail], row: Int) -> Bool {
  every drawn_at: Int {
    if sketch.at(row, drawn_at) is :rail(stock) {
      any rail in rails {
        rail.row == row and rail.stock == stock and is_within(columns, rail.reach, drawn_at)
      }
    }
  }
}

// Says that each | and H is part of an upright of that stock, and that each ^ is on top of one.
pub spec fn has_drawn_bars_and_finials(sketch: Sketch, columns: [Column]) -> Bool {
  (every row: Int, drawn_at: Int {
    if sketch.at(row, drawn_at) is :upright(stock) {
      any column in columns {
        column.drawn_at == drawn_at
          and column.stock == stock
          and any upright in column.uprights { upright.top <= row <= upright.bottom }
      }
    }
  })
    and every row: Int, drawn_at: Int {
      if sketch.at(row, drawn_at) is :finial {
        any column in columns {
          column.drawn_at == drawn_at
            and any upright in column.uprights { upright.top == row + 1 and upright.has_finial }
        }
      }
    }
}

// Says that no part of a column's uprights is in this row, counting their finials.
spec fn is_empty_in(column: Column, row: Int) -> Bool {
  every upright in column.uprights {
    row < upright.top - (if upright.has_finial { 1 } else { 0 }) or upright.bottom < row
  }
}

// Says that the scroll is in this gap, with an upright at each side and nothing between them.
pub spec fn fills_gap(columns: [Column], scroll: Scroll, drawn_at: Int) -> Bool {
  0 <= scroll.reach.from < scroll.reach.to < columns.size
    and columns[scroll.reach.from].drawn_at < drawn_at <= columns[scroll.reach.to].drawn_at
    and every index in scroll.reach.from..=scroll.reach.to {
      if index == scroll.reach.from or index == scroll.reach.to {
        any upright in columns[index].uprights { upright.top <= scroll.row <= upright.bottom }
      } else {
        is_empty_in(columns[index], scroll.row)
      }
    }
}

// Says that each scroll that's drawn in this row is there, with the shop's figure for its shape.
pub spec fn has_drawn_scrolls(
  sketch: Sketch,
  columns: [Column],
  scrolls: [Scroll],
  row: Int,
) -> Bool {
  every drawn_at: Int {
    if sketch.at(row, drawn_at) is :scroll(shape) {
      any scroll in scrolls {
        scroll.row == row
          and scroll.shape == shape
          and sketch.shop.scroll_percents.get(shape) == scroll.percent
          and fills_gap(columns, scroll, drawn_at)
      }
    }
  }
}

pub spec fn shows_slope(sketch: Sketch, row: Int, drawn_at: Int, slope: Slope) -> Bool {
  sketch.at(row, drawn_at) == :brace(slope) or sketch.at(row, drawn_at) is :both_braces
}

// Says that this cell is on the diagonal from one of the brace's corners to the other.
pub spec fn is_on(columns: [Column], brace: Brace, row: Int, drawn_at: Int) -> Bool {
  0 <= brace.reach.from < brace.reach.to < columns.size and brace.top < row < brace.bottom and {
    (left, right) = (columns[brace.reach.from].drawn_at, columns[brace.reach.to].drawn_at)
    (from_top, from_bottom) = (row - brace.top, brace.bottom - row)
    if brace.slope is :falling {
      drawn_at == left + from_top and drawn_at == right - from_bottom
    } else {
      drawn_at == right - from_top and drawn_at == left + from_bottom
    }
  }
}

pub spec fn has_brace_at(
  columns: [Column],
  braces: [Brace],
  row: Int,
  drawn_at: Int,
  slope: Slope,
) -> Bool {
  any brace in braces {
    brace.slope == slope and is_on(columns, brace, row, drawn_at)
  }
}

// Says that each slash is part of a brace that slopes that way, and that each X is part of two.
pub spec fn has_drawn_braces(sketch: Sketch, columns: [Column], braces: [Brace]) -> Bool {
  (every brace in braces { sketch.shop.brace == brace.size })
    and every row: Int, drawn_at: Int, slope: Slope {
      if shows_slope(sketch, row, drawn_at, slope) {
        has_brace_at(columns, braces, row, drawn_at, slope)
      }
    }
}

// Says that this place in the file is the junction mark at the brace's top end.
pub spec fn is_top_corner(sketch: Sketch, columns: [Column], brace: Brace, place: Place) -> Bool {
  (row, drawn_at) = (place.line - sketch.first_line, place.column - 1)
  row == brace.top
    and sketch.at(row, drawn_at) is :mark(_)
    and is_on(columns, brace, row + 1, drawn_at + brace.slope.step)
}

pub spec fn has_all_that_is_drawn(sketch: Sketch, gate: Gate) -> Bool {
  has_drawn_columns(sketch, gate.columns)
    and has_drawn_bars_and_finials(sketch, gate.columns)
    and has_drawn_braces(sketch, gate.columns, gate.braces)
    and every row in 0..sketch.rows.size {
      has_drawn_rails(sketch, gate.columns, gate.rails, row)
        and has_drawn_scrolls(sketch, gate.columns, gate.scrolls, row)
    }
}
