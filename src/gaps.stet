// Finds the gaps between uprights. A short bar leaves a wider gap above it than beside it, so they
// are looked for at every level. Level 2r is row r, and level 2r + 1 is the space under that row.
import ./gate { Column, Gate }

// The clear space between two columns, at one level.
pub data Gap { level: Int, left: Int, right: Int }

// The width of a clear space once the gate is fitted. The limit lets off one between horns or feet.
pub data Space { width: Int, is_let_off: Bool }

pub fn widest_limited(spaces: [Space]) -> Int? {
  claim every space in spaces {
    space.is_let_off or (result is some(widest) and space.width <= widest)
  }

  spaces.filter(space => not space.is_let_off).map(space => space.width).max()
}

pub fn stands_at(column: Column, level: Int) -> Bool {
  column.uprights.any(upright => 2 * upright.top <= level <= 2 * upright.bottom)
}

pub fn is_outside_rails(gate: Gate, level: Int) -> Bool {
  not (2 * gate.rails[0].row <= level <= 2 * gate.rails[gate.rails.size - 1].row)
}

// The stiles are tubes at the gate's two edges. Above all the rails they're horns, and below them
// they're feet.
fn are_horns_or_feet(gate: Gate, gap: Gap) -> Bool {
  gap.left == 0
    and gap.right == gate.columns.size - 1
    and gate.columns[gap.left].stock is :tube
    and gate.columns[gap.right].stock is :tube
    and is_outside_rails(gate, gap.level)
}

// Returns the space that the limit lets off, if the stiles stand alone as horns or feet anywhere.
pub fn between_horns_or_feet(gate: Gate) -> Gap? {
  last = gate.columns.size - 1
  for level in 0..2 * gate.row_count {
    gap = Gap { level, left: 0, right: last }
    if are_horns_or_feet(gate, gap)
        and stands_at(gate.columns[0], level)
        and stands_at(gate.columns[last], level)
        and not gate.columns[1..last].any(column => stands_at(column, level)) {
      return gap
    }
  }

  none
}

pub spec fn has_metal(column: Column, level: Int) -> Bool {
  any upright in column.uprights { 2 * upright.top <= level and level <= 2 * upright.bottom }
}

// Says whether the shop's limit applies between two columns at this level.
pub spec fn is_gap(gate: Gate, level: Int, left: Int, right: Int) -> Bool {
  0 <= left < right < gate.columns.size
    and has_metal(gate.columns[left], level)
    and has_metal(gate.columns[right], level)
    and (every between in left + 1..right { not has_metal(gate.columns[between], level) })
    and (left > 0
      or right < gate.columns.size - 1
      or gate.columns[left].stock is :bar
      or gate.columns[right].stock is :bar
      or (gate.rails.size > 0
        and 2 * gate.rails[0].row <= level <= 2 * gate.rails[gate.rails.size - 1].row))
}

fn gaps_at(gate: Gate, level: Int) -> List<Gap> {
  claim every gap in result {
    gap.level == level and is_gap(gate, level, gap.left, gap.right)
  }

  claim every left: Int, right: Int {
    if is_gap(gate, level, left, right) { result.has(Gap { level, left, right }) }
  }

  var found = List<Gap>(), previous: Int? = none
  for right, column in gate.columns {
    invariant if previous is some(left) {
      0 <= left < right and has_metal(gate.columns[left], level)
    }

    invariant every between in (previous else -1) + 1..right {
      not has_metal(gate.columns[between], level)
    }

    invariant every a: Int, b: Int {
      if b < right and is_gap(gate, level, a, b) { found.has(Gap { level, left: a, right: b }) }
    }

    if not stands_at(column, level) { continue }
    if previous is some(left) {
      gap = Gap { level, left, right }
      if not are_horns_or_feet(gate, gap) { found.push(gap) }
    }

    previous = right
  }

  found
}

// Lists every gap that the shop's limit applies to.
pub fn gaps_of(gate: Gate) -> List<Gap> {
  claim every gap in result { is_gap(gate, gap.level, gap.left, gap.right) }
  claim every level: Int, left: Int, right: Int {
    if 0 <= level < 2 * gate.row_count and is_gap(gate, level, left, right) {
      result.has(Gap { level, left, right })
    }
  }

  var found = List<Gap>()
  for level in 0..2 * gate.row_count { found.append(gaps_at(gate, level)) }
  found
}
