// Measures across the meeting of two leaves, at every level. Each leaf's columns are numbered from
// its own hinge, so the last ones face each other.
import ./fitting { Fit }
import ./gaps { Space, has_metal, is_outside_rails, stands_at, widest_limited }
import ./gate { Gate }

// Says that this column's upright is the nearest to the meeting, at this level.
pub spec fn is_last_at(gate: Gate, level: Int, index: Int) -> Bool {
  0 <= index < gate.columns.size
    and has_metal(gate.columns[index], level)
    and every later in index + 1..gate.columns.size { not has_metal(gate.columns[later], level) }
}

// Says that this is the hinge stile, above all the rails or below them all.
pub spec fn is_hinge_horn(gate: Gate, level: Int, index: Int) -> Bool {
  index == 0
    and gate.columns.first()?.stock == :tube
    and not (gate.rails.size > 0
      and 2 * gate.rails[0].row <= level <= 2 * gate.rails[gate.rails.size - 1].row)
}

// How far a column is from its leaf's latch edge.
pub spec fn setback(leaf: Fit, index: Int) -> Int {
  (leaf.spans.last()?.end else 0) - (leaf.spans.get(index)?.end else 0)
}

// Says whether the shop's limit applies between a column of each leaf, at this level.
pub spec fn is_gap_across(left: Gate, right: Gate, level: Int, one: Int, other: Int) -> Bool {
  0 <= level < 2 * left.row_count
    and is_last_at(left, level, one)
    and is_last_at(right, level, other)
    and not (is_hinge_horn(left, level, one) and is_hinge_horn(right, level, other))
}

pub spec fn keeps_limit_across(left: Fit, meeting: Int, right: Fit, limit: Int) -> Bool {
  every level: Int, one: Int, other: Int {
    if is_gap_across(left.gate, right.gate, level, one, other) {
      setback(left, one) + meeting + setback(right, other) <= limit
    }
  }
}

// The clear space from a leaf's last upright at this level to its latch edge.
fn to_latch_edge(leaf: Fit, level: Int) -> Space? {
  claim every index: Int {
    if is_last_at(leaf.gate, level, index) {
      result is some(space)
        and space.width == setback(leaf, index)
        and space.is_let_off == is_hinge_horn(leaf.gate, level, index)
    }
  }

  last = try leaf.gate.columns.find_last_where(column => stands_at(column, level))
  is_hinge_stile = last == 0 and leaf.gate.columns[0].stock is :tube
  Space {
    width: leaf.spans[leaf.spans.size - 1].end - leaf.spans[last].end,
    is_let_off: is_hinge_stile and is_outside_rails(leaf.gate, level),
  }
}

// Lists the clear space from the left leaf's last upright to the right leaf's first, at each level.
pub fn gaps_across(left: Fit, meeting: Int, right: Fit) -> List<Space> {
  claim every level: Int, one: Int, other: Int {
    if is_gap_across(left.gate, right.gate, level, one, other) {
      any space in result {
        not space.is_let_off and space.width == setback(left, one) + meeting + setback(right, other)
      }
    }
  }

  var found = List<Space>()
  for level in 0..2 * left.gate.row_count {
    one = to_latch_edge(left, level) else continue
    other = to_latch_edge(right, level) else continue
    found.push(Space {
      width: one.width + meeting + other.width,
      is_let_off: one.is_let_off and other.is_let_off,
    })
  }

  found
}

pub fn check_meeting(left: Fit, meeting: Int, right: Fit, limit: Int) {
  claim if succeeds { keeps_limit_across(left, meeting, right, limit) }

  if widest_limited(gaps_across(left, meeting, right)) is some(widest) and widest > limit {
    last = left.gate.columns.size - 1
    fail left.gate.place(left.gate.columns[last].uprights[0].top, last)
      .problem("the gap across the meeting would be {widest} mm, and max-gap is {limit}")
  }
}
