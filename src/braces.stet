// Recovers the diagonal braces, and checks that each suits its panel once the gate is fitted. A
// brace goes from one corner of a panel to the opposite one. It lies against the thin bars that it
// crosses, a \ behind them and a / in front, so the two never meet.
import ./fidelity {
  has_brace_at, has_drawn_braces, has_drawn_columns, is_on, is_top_corner, shows_slope,
}
import ./gate { Brace, Column, Gate, Rail, Reach, are_in_order, column_number }
import ./junction { junction_at }
import ./listing { column_bounds, row_bounds }
import ./plan { Plan }
import ./sketch { Cell, Sketch, Slope }
import ./soundness { has_rail_in, is_sound }

fn is_part_of(cell: Cell, slope: Slope) -> Bool { cell == :brace(slope) or cell is :both_braces }

// Fails unless the junction here has an inside corner that opens in the given direction.
fn check_corner(sketch: Sketch, row: Int, column: Int, opens_down: Bool, opens_right: Bool) {
  arms = junction_at(sketch, row, column)?.arms else panic("a brace ends at a junction mark")
  upright = if opens_down { arms.down } else { arms.up }
  rail = if opens_right { arms.right } else { arms.left }
  if upright is none or rail is none {
    fail sketch.place(row, column)
      .problem("a brace has to end in a corner between an upright and a rail")
  }
}

// Follows a brace down from the junction at its top, and returns the row of the one at its bottom.
fn follow(sketch: Sketch, top: Int, start: Int, slope: Slope) -> Int {
  claim if succeeds {
    result > top and sketch.at(result, start + (result - top) * slope.step) is :mark(_)
  }

  var row = top, column = start
  loop {
    invariant row >= top and column == start + (row - top) * slope.step

    place = sketch.place(row, column)
    row += 1
    column += slope.step
    cell = sketch.at(row, column)
    if cell is :mark(_) { break }
    if not (is_part_of(cell, slope) or cell is :upright(:bar)) {
      fail place.problem("this brace has to go on, one column for each row, to a junction mark")
    }
  }

  check_corner(sketch, top, start, opens_down: true, opens_right: slope is :falling)
  check_corner(sketch, row, column, opens_down: false, opens_right: slope is :rising)
  row
}

// Returns the brace whose highest slash is here.
fn brace_from(sketch: Sketch, columns: [Column], row: Int, column: Int, slope: Slope) -> Brace {
  proved require are_in_order(columns) and has_drawn_columns(sketch, columns)
  proved require shows_slope(sketch, row, column, slope)
  claim if succeeds {
    result.slope == slope
      and sketch.shop.brace == result.size
      and row < result.bottom
      and is_top_corner(sketch, columns, result, sketch.place(result.top, result.drawn_at))
      and every below in row..result.bottom {
        is_on(columns, result, below, column + (below - row) * slope.step)
      }
  }

  place = sketch.place(row, column)
  (top, start) = (row - 1, column - slope.step)
  if sketch.at(top, start) is not :mark(_) {
    fail place.problem("a brace has to begin at a junction mark")
  }

  size = sketch.shop.brace else fail place.problem("this brace needs the setting brace")
  bottom = follow(sketch, top, start, slope)
  end = start + (bottom - top) * slope.step
  reach = Reach {
    from: column_number(columns, min(start, end)),
    to: column_number(columns, max(start, end)),
  }

  Brace { drawn_at: start, top, bottom, reach, slope, size }
}

// Lists the slashes in reading order. An X is one of each slope.
fn slashes_in(sketch: Sketch) -> List<(Int, Int, Slope)> {
  claim every (row, column, slope) in result { shows_slope(sketch, row, column, slope) }
  claim every row: Int, column: Int, slope: Slope {
    if shows_slope(sketch, row, column, slope) { result.has((row, column, slope)) }
  }

  var slashes = List<(Int, Int, Slope)>()
  for row, drawn in sketch.rows {
    for column, cell in drawn.cells {
      invariant every r: Int, c: Int, slope: Slope {
        if (r < row or (r == row and c < column)) and shows_slope(sketch, r, c, slope) {
          slashes.has((r, c, slope))
        }
      }

      if is_part_of(cell, :falling) { slashes.push((row, column, :falling)) }
      if is_part_of(cell, :rising) { slashes.push((row, column, :rising)) }
    }
  }

  slashes
}

// Reading from the top, each slash either is part of a brace that's been followed or begins one.
pub fn trace_braces(sketch: Sketch, columns: [Column]) -> List<Brace> {
  proved require are_in_order(columns) and has_drawn_columns(sketch, columns)
  claim if succeeds { has_drawn_braces(sketch, columns, result) }
  claim if succeeds {
    every brace in result {
      is_top_corner(sketch, columns, brace, sketch.place(brace.top, brace.drawn_at))
    }
  }

  var braces = List<Brace>(), followed = Set<(Int, Int, Slope)>()
  slashes = slashes_in(sketch)
  for at, (row, column, slope) in slashes {
    invariant every slash in slashes[..at] { followed.has(slash) }
    invariant every slash in followed { has_brace_at(columns, braces, slash.0, slash.1, slash.2) }
    invariant every found in braces { sketch.shop.brace == found.size }

    if followed.has((row, column, slope)) { continue }
    brace = brace_from(sketch, columns, row, column, slope)
    spec earlier = followed
    for below in row..brace.bottom {
      invariant below == row or followed.has((row, column, slope))
      invariant every slash in earlier { followed.has(slash) }
      invariant every slash in followed {
        earlier.has(slash) or (slash.2 == slope and is_on(columns, brace, slash.0, slash.1))
      }

      followed.add((below, column + (below - row) * slope.step, slope))
    }

    braces.push(brace)
  }

  braces
}

spec fn is_in_panel(brace: Brace, row: Int, bay: Int) -> Bool {
  brace.top <= row < brace.bottom and brace.reach.from <= bay < brace.reach.to
}

// Says that no rail and no tube is inside a brace's panel.
spec fn is_unobstructed(gate: Gate, brace: Brace, row: Int, bay: Int) -> Bool {
  not has_rail_in(gate.rails, row, bay)
    and (bay == brace.reach.from
      or (gate.columns.get(bay) is some(column)
        and (column.stock is :bar
          or every upright in column.uprights { row < upright.top or upright.bottom < row })))
}

spec fn is_clear_bay(gate: Gate, earlier: [Brace], brace: Brace, bay: Int) -> Bool {
  (every row in brace.top + 1..brace.bottom { is_unobstructed(gate, brace, row, bay) })
    and every row in brace.top..brace.bottom {
      every other in earlier {
        other.slope != brace.slope or not is_in_panel(other, row, bay)
      }
    }
}

// Says that a brace has nothing to cross but thin uprights, and braces that slope the other way.
pub spec fn has_clear_panels(gate: Gate) -> Bool {
  every at, brace in gate.braces {
    every bay in brace.reach.from..brace.reach.to {
      is_clear_bay(gate, gate.braces[..at], brace, bay)
    }
  }
}

// Says that some part of a thin upright is inside a brace's panel.
spec fn lies_on_thin_bar(columns: [Column], brace: Brace) -> Bool {
  any index, column in columns {
    brace.reach.from < index < brace.reach.to
      and column.stock is :bar
      and any upright in column.uprights {
        upright.top < brace.bottom and brace.top < upright.bottom
      }
  }
}

// Says that an upright or a rail of tube reaches the place where this row and column cross.
spec fn meets_tube(gate: Gate, row: Int, index: Int) -> Bool {
  (gate.columns.get(index) is some(column)
      and column.stock is :tube
      and any upright in column.uprights { upright.top <= row <= upright.bottom })
    or any rail in gate.rails {
      rail.stock is :tube and rail.row == row and rail.reach.from <= index <= rail.reach.to
    }
}

// Says that each brace which lies on a thin bar meets tube at both ends.
pub spec fn has_weldable_braces(gate: Gate) -> Bool {
  every brace in gate.braces {
    (left, right) = (brace.reach.from, brace.reach.to)
    if lies_on_thin_bar(gate.columns, brace) {
      if brace.slope is :falling {
        meets_tube(gate, brace.top, left) and meets_tube(gate, brace.bottom, right)
      } else {
        meets_tube(gate, brace.bottom, left) and meets_tube(gate, brace.top, right)
      }
    }
  }
}

// Returns each row and bay that a rail crosses.
fn railed_bays(rails: [Rail]) -> Set<(Int, Int)> {
  claim every row: Int, bay: Int {
    if has_rail_in(rails, row, bay) { result.has((row, bay)) }
  }

  var railed = Set<(Int, Int)>()
  for at, rail in rails {
    for bay in rail.reach.from..rail.reach.to {
      invariant every other in rails[..at] {
        every done in other.reach.from..other.reach.to { railed.has((other.row, done)) }
      }

      railed.add((rail.row, bay))
    }
  }

  railed
}

// Fails if a rail or a tube is in this bay of the brace's panel.
fn check_bay(gate: Gate, railed: Set<(Int, Int)>, brace: Brace, bay: Int) {
  proved require bay >= brace.reach.from
  proved require every row: Int {
    if has_rail_in(gate.rails, row, bay) { railed.has((row, bay)) }
  }

  claim if succeeds {
    every row in brace.top + 1..brace.bottom { is_unobstructed(gate, brace, row, bay) }
  }

  column = gate.columns[bay]
  for row in brace.top + 1..brace.bottom {
    has_tube = bay > brace.reach.from and column.stock is :tube and column.has_upright_in(row)
    if has_tube or railed.has((row, bay)) {
      fail gate.brace_place(brace)
        .problem("the brace from this corner has a rail or a tube in its panel")
    }
  }
}

// Adds this bay of the brace's panel to those that are taken, and fails if it already was.
fn take_bay(gate: Gate, edit braced: Set<(Int, Int, Slope)>, brace: Brace, bay: Int) {
  claim every cell in old braced { braced.has(cell) }
  claim if succeeds {
    every row in brace.top..brace.bottom {
      braced.has((row, bay, brace.slope)) and not (old braced).has((row, bay, brace.slope))
    }
  }

  for row in brace.top..brace.bottom {
    if braced.has((row, bay, brace.slope)) {
      fail gate.brace_place(brace)
        .problem("the brace from this corner shares its panel with one that slopes the same way")
    }

    braced.add((row, bay, brace.slope))
  }
}

// The drawing isn't to scale, so a brace may run anywhere in its panel once the gate is fitted. So
// this fails if a panel holds anything that the brace couldn't lie across.
pub fn check_panels(gate: Gate) {
  claim if succeeds { has_clear_panels(gate) }

  railed = railed_bays(gate.rails)
  var braced = Set<(Int, Int, Slope)>()
  for at, brace in gate.braces {
    invariant every other in gate.braces[..at] {
      every row: Int, bay: Int {
        if is_in_panel(other, row, bay) { braced.has((row, bay, other.slope)) }
      }
    }

    spec earlier = braced
    for bay in brace.reach.from..brace.reach.to {
      invariant every cell in earlier { braced.has(cell) }
      invariant every done in brace.reach.from..bay {
        every row in brace.top..brace.bottom {
          braced.has((row, done, brace.slope)) and not earlier.has((row, done, brace.slope))
        }
      }

      invariant every done in brace.reach.from..bay {
        is_clear_bay(gate, gate.braces[..at], brace, done)
      }

      check_bay(gate, railed, brace, bay)
      take_bay(gate, edit braced, brace, bay)
    }
  }
}

fn has_thin_bar_in_panel(gate: Gate, brace: Brace) -> Bool {
  claim result == lies_on_thin_bar(gate.columns, brace)

  gate.columns[brace.reach.from + 1..brace.reach.to].any(column => {
    column.stock is :bar
      and column.uprights.any(upright => upright.top < brace.bottom and brace.top < upright.bottom)
  })
}

fn is_tube_corner(gate: Gate, row: Int, index: Int) -> Bool {
  proved require is_sound(gate)
  claim if result { meets_tube(gate, row, index) }

  arms = gate.columns[index].junctions[row]?.arms else panic("a brace ends at a junction mark")
  (arms.up else arms.down) == :tube or (arms.left else arms.right) == :tube
}

// A brace that lies on the faces of thin bars would only touch a corner of thin bars along a line.
pub fn check_brace_ends(gate: Gate) {
  proved require is_sound(gate)
  claim if succeeds { has_weldable_braces(gate) }

  for brace in gate.braces {
    if not has_thin_bar_in_panel(gate, brace) { continue }
    (left_row, right_row) = if brace.slope is :falling {
      (brace.top, brace.bottom)
    } else {
      (brace.bottom, brace.top)
    }

    if not (is_tube_corner(gate, left_row, brace.reach.from)
        and is_tube_corner(gate, right_row, brace.reach.to)) {
      fail gate.brace_place(brace)
        .problem("the brace from this corner lies on thin bars, so it needs tube at each end")
    }
  }
}

// Says that no brace has a panel that's narrower or lower than it is wide.
pub spec fn has_roomy_panels(plan: Plan) -> Bool {
  every brace in plan.fit.gate.braces {
    column_bounds(plan, brace.reach.to).low - column_bounds(plan, brace.reach.from).high
        >= brace.size
      and row_bounds(plan, brace.top).low - row_bounds(plan, brace.bottom).high >= brace.size
  }
}

pub fn check_panel_sizes(plan: Plan) {
  claim if succeeds { has_roomy_panels(plan) }

  for brace in plan.fit.gate.braces {
    panel = plan.panel(brace)
    (width, height) = (panel.across.size(), panel.up.size())
    if min(width, height) < brace.size {
      fail plan.fit.gate.brace_place(brace)
        .problem("the brace from this corner has a panel of only {width} by {height} mm")
    }
  }
}
