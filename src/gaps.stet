// Finds the gaps between uprights. A short bar leaves a wider gap above it than beside it, so they
// are looked for at every level. Level 2r is row r, and level 2r + 1 is the space under that row.
import ./gate { Column, Gate }

// The clear space between two columns, at one level.
pub data Gap { level: Int, left: Int, right: Int }

fn stands_at(column: Column, level: Int) -> Bool {
  column.uprights.any(upright => 2 * upright.top <= level <= 2 * upright.bottom)
}

// Two tubes that stand above all the rails are horns, and below them they're feet.
fn are_horns_or_feet(gate: Gate, gap: Gap) -> Bool {
  gate.columns[gap.left].stock is :tube
    and gate.columns[gap.right].stock is :tube
    and not (2 * gate.rails[0].row <= gap.level <= 2 * gate.rails[gate.rails.size - 1].row)
}

// Lists every gap that the shop's limit applies to.
pub fn gaps_of(gate: Gate) -> List<Gap> {
  var found = List<Gap>()
  for level in 0..2 * gate.row_count {
    var previous: Int? = none
    for right, column in gate.columns {
      if not stands_at(column, level) { continue }
      if previous is some(left) {
        gap = Gap { level, left, right }
        if not are_horns_or_feet(gate, gap) { found.push(gap) }
      }

      previous = right
    }
  }

  found
}
