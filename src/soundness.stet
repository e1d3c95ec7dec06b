// Says what it takes for a gate's uprights and rails to agree with its junctions. Tracing proves
// that they do, repeating keeps it so, and the claims about the listed pieces rely on it.
import ./gate { Column, Upright }
import ./junction { Junction }

pub spec fn junction_in(column: Column, row: Int) -> Junction? {
  if 0 <= row < column.junctions.size { column.junctions[row] } else { none }
}

// Says that an upright goes on through each junction between its ends, and through neither end.
pub spec fn is_sound_upright(column: Column, upright: Upright) -> Bool {
  0 <= upright.top < upright.bottom < column.junctions.size
    and (if junction_in(column, upright.top) is some(met) {
      met.arms.down is not none and not met.passes_upright()
    })
    and (if junction_in(column, upright.bottom) is some(met) {
      met.arms.up is not none and not met.passes_upright()
    })
    and every row in upright.top + 1..upright.bottom {
      if junction_in(column, row) is some(met) { met.passes_upright() }
    }
}

// Says that the uprights go down the column, and that two only share a row at a junction.
pub spec fn are_stacked(column: Column) -> Bool {
  every later, lower in column.uprights {
    every earlier in 0..later {
      bottom = column.uprights[earlier].bottom
      bottom < lower.top or (bottom == lower.top and junction_in(column, bottom) is not none)
    }
  }
}

// Says that an upright leaves each junction wherever it has an arm.
pub spec fn has_its_uprights(column: Column) -> Bool {
  every row in 0..column.junctions.size {
    if junction_in(column, row) is some(met) {
      met.is_proper()
        and (if met.arms.up is not none {
          any upright in column.uprights { upright.top < row <= upright.bottom }
        })
        and (if met.arms.down is not none {
          any upright in column.uprights { upright.top <= row < upright.bottom }
        })
    }
  }
}

pub spec fn is_sound_column(column: Column) -> Bool {
  are_stacked(column)
    and has_its_uprights(column)
    and every upright in column.uprights { is_sound_upright(column, upright) }
}
