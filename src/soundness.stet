// Says what it takes for a gate's uprights and rails to agree with its junctions. Tracing proves
// that they do, repeating keeps it so, and the claims about the listed pieces rely on it.
import ./gate { Column, Gate, Rail, Upright }
import ./junction { Junction }

pub spec fn junction_in(column: Column, row: Int) -> Junction? {
  if 0 <= row < column.junctions.size { column.junctions[row] } else { none }
}

// Says that an upright goes on through each junction between its ends, and through neither end.
pub spec fn is_sound_upright(column: Column, upright: Upright) -> Bool {
  0 <= upright.top < upright.bottom < column.junctions.size
    and (if junction_in(column, upright.top) is some(met) {
      met.arms.down is not none and not met.passes_upright()
    })
    and (if junction_in(column, upright.bottom) is some(met) {
      met.arms.up is not none and not met.passes_upright()
    })
    and every row in upright.top + 1..upright.bottom {
      if junction_in(column, row) is some(met) { met.passes_upright() }
    }
}

// Says that the uprights go down the column, and that two only share a row at a junction.
pub spec fn are_stacked(column: Column) -> Bool {
  every later, lower in column.uprights {
    every earlier in 0..later {
      bottom = column.uprights[earlier].bottom
      bottom < lower.top or (bottom == lower.top and junction_in(column, bottom) is not none)
    }
  }
}

// Says that an upright leaves each junction wherever it has an arm.
pub spec fn has_its_uprights(column: Column) -> Bool {
  every row in 0..column.junctions.size {
    if junction_in(column, row) is some(met) {
      met.is_proper()
        and (met.arms.up is none or met.arms.up == column.stock)
        and (met.arms.down is none or met.arms.down == column.stock)
        and (if met.arms.up is not none {
          any upright in column.uprights { upright.top < row <= upright.bottom }
        })
        and (if met.arms.down is not none {
          any upright in column.uprights { upright.top <= row < upright.bottom }
        })
    }
  }
}

pub spec fn is_sound_column(column: Column) -> Bool {
  are_stacked(column)
    and has_its_uprights(column)
    and every upright in column.uprights { is_sound_upright(column, upright) }
}

pub spec fn starts_rail(column: Column, row: Int) -> Bool {
  junction_in(column, row) is some(met) and met.arms.right is not none and not met.passes_rail()
}

pub spec fn ends_rail(column: Column, row: Int) -> Bool {
  junction_in(column, row) is some(met) and met.arms.left is not none and not met.passes_rail()
}

// Says that a rail can go on past this column. Where there's no junction, no upright is in its way.
pub spec fn lets_rail_by(column: Column, row: Int) -> Bool {
  if junction_in(column, row) is some(met) { return met.passes_rail() }
  every upright in column.uprights { row < upright.top or upright.bottom < row }
}

pub spec fn is_sound_rail(columns: [Column], rail: Rail) -> Bool {
  0 <= rail.reach.from < rail.reach.to < columns.size
    and starts_rail(columns[rail.reach.from], rail.row)
    and ends_rail(columns[rail.reach.to], rail.row)
    and every index in rail.reach.from + 1..rail.reach.to { lets_rail_by(columns[index], rail.row) }
}

pub spec fn comes_before(one: Rail, other: Rail) -> Bool {
  one.row < other.row or (one.row == other.row and one.reach.from < other.reach.from)
}

// Says that the rails go from the top down and then from the left, so that none is there twice.
pub spec fn are_in_reading_order(rails: [Rail]) -> Bool {
  every later, rail in rails {
    every earlier in 0..later { comes_before(rails[earlier], rail) }
  }
}

// A bay has the number of the column on its left.
pub spec fn has_rail_in(rails: [Rail], row: Int, bay: Int) -> Bool {
  any rail in rails { rail.row == row and rail.reach.from <= bay < rail.reach.to }
}

// Says that a rail leaves each junction in this row wherever it has an arm.
pub spec fn has_its_rails(columns: [Column], rails: [Rail], row: Int) -> Bool {
  every index, column in columns {
    if junction_in(column, row) is some(met) {
      (if met.arms.left is not none { has_rail_in(rails, row, index - 1) })
        and (if met.arms.right is not none { has_rail_in(rails, row, index) })
    }
  }
}

pub spec fn has_one_stock_per_row(rails: [Rail]) -> Bool {
  every one in rails {
    every other in rails {
      if one.row == other.row { one.stock == other.stock }
    }
  }
}

pub spec fn has_stock_of_its_arms(columns: [Column], rail: Rail) -> Bool {
  every column in columns {
    if junction_in(column, rail.row) is some(met) {
      (met.arms.left is none or met.arms.left == rail.stock)
        and (met.arms.right is none or met.arms.right == rail.stock)
    }
  }
}

pub spec fn is_sound(gate: Gate) -> Bool {
  (every column in gate.columns {
    is_sound_column(column) and column.junctions.size == gate.row_count
  })
    and (every rail in gate.rails { is_sound_rail(gate.columns, rail) })
    and (every row in 0..gate.row_count { has_its_rails(gate.columns, gate.rails, row) })
    and (every rail in gate.rails { has_stock_of_its_arms(gate.columns, rail) })
    and are_in_reading_order(gate.rails)
    and has_one_stock_per_row(gate.rails)
}
