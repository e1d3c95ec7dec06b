// Recovers the diagonal braces. A brace goes from one corner of a panel to the opposite one. It
// lies against the thin bars that it crosses, a \ behind them and a / in front, so the two never
// meet.
import ./gate { Brace, Column, Gate, Reach, column_number }
import ./junction { junction_at }
import ./sketch { Cell, Sketch, Slope }

fn is_part_of(cell: Cell, slope: Slope) -> Bool { cell == :brace(slope) or cell is :crossing }

// Fails unless the junction here has an inside corner that opens in the given direction.
fn check_corner(sketch: Sketch, row: Int, column: Int, opens_down: Bool, opens_right: Bool) {
  arms = junction_at(sketch, row, column)?.arms else panic("a brace ends at a junction mark")
  upright = if opens_down { arms.down } else { arms.up }
  rail = if opens_right { arms.right } else { arms.left }
  if upright is none or rail is none {
    fail sketch.place(row, column)
      .problem("a brace has to end in a corner between an upright and a rail")
  }
}

// Follows a brace down from the junction at its top, and returns the row of the one at its bottom.
fn follow(sketch: Sketch, top: Int, start: Int, slope: Slope) -> Int {
  var row = top, column = start
  loop {
    place = sketch.place(row, column)
    row += 1
    column += slope.step
    cell = sketch.at(row, column)
    if cell is :mark(_) { break }
    if not (is_part_of(cell, slope) or cell is :upright(:bar)) {
      fail place.problem("this brace has to go on, one column for each row, to a junction mark")
    }
  }

  check_corner(sketch, top, start, opens_down: true, opens_right: slope is :falling)
  check_corner(sketch, row, column, opens_down: false, opens_right: slope is :rising)
  row
}

// Reading from the top, each slash either is part of a brace that's been followed or begins one.
pub fn trace_braces(sketch: Sketch, columns: [Column]) -> List<Brace> {
  var braces = List<Brace>(), followed = Set<(Int, Int, Slope)>()
  for row, drawn in sketch.rows {
    for column, cell in drawn.cells {
      for slope in Slope.all {
        if not is_part_of(cell, slope) or followed.has((row, column, slope)) { continue }
        place = sketch.place(row, column)
        (top, start) = (row - 1, column - slope.step)
        if sketch.at(top, start) is not :mark(_) {
          fail place.problem("a brace has to begin at a junction mark")
        }

        size = sketch.shop.brace else fail place.problem("this brace needs the setting brace")
        bottom = follow(sketch, top, start, slope)
        for down in 1..bottom - top { followed.add((top + down, start + down * slope.step, slope)) }
        end = start + (bottom - top) * slope.step
        reach = Reach {
          from: column_number(columns, min(start, end)),
          to: column_number(columns, max(start, end)),
        }

        braces.push(Brace { top, bottom, reach, slope, size })
      }
    }
  }

  braces
}

// The drawing isn't to scale, so a brace may run anywhere in its panel once the gate is fitted. So
// this fails if a panel holds anything that the brace couldn't lie across.
pub fn check_panels(gate: Gate) {
  var railed = Set<(Int, Int)>(), braced = Set<(Int, Int, Slope)>()
  for rail in gate.rails {
    for bay in rail.reach.from..rail.reach.to { railed.add((rail.row, bay)) }
  }

  for brace in gate.braces {
    place = gate.brace_place(brace)
    for bay in brace.reach.from..brace.reach.to {
      column = gate.columns[bay]
      for row in brace.top + 1..brace.bottom {
        has_tube = bay > brace.reach.from and column.stock is :tube and column.has_upright_in(row)
        if has_tube or railed.has((row, bay)) {
          fail place.problem("the brace from this corner has a rail or a tube in its panel")
        }
      }

      for row in brace.top..brace.bottom {
        if braced.has((row, bay, brace.slope)) {
          fail place.problem(
            "the brace from this corner shares its panel with one that slopes the same way"
          )
        }

        braced.add((row, bay, brace.slope))
      }
    }
  }
}
