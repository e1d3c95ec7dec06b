// Draws a whole tube, and on either side of it uprights that are short or broken in any way. The
// gate has to be built just if no break is open to its side.
import ../assembly { check_assembly }
import ../pair { plan_pair }
import ../plan { Opening, plan_gate }
import ../problem { Place, Problem }
import ../report { sheet }
import ../samples { sketch_of, shop_lines, with_rail }
import ../sketch { Sketch }

// Draws a column from the top, with a row for each bit, and a mark where a rail reaches it.
fn column_of(bits: Int, rows: Int, rail_rows: [Int], upright: Str) -> Text {
  List
    .filled_by(rows, row => {
      if ((bits >> row) & 1) == 0 { " " } else if rail_rows.has(row) { "T" } else { upright }
    })
    .join("")
}

// Draws the columns side by side. A mark that's alone in its row is on the whole tube.
fn side_by_side(columns: [Text]) -> Sketch {
  rows = List.filled_by(columns[0].size, row => {
    text = columns.map(column => column[row..row + 1]).join(" ")
    with_rail(text) else text.replace("T", "H")
  })

  sketch_of(rows.map(row => row[..]), shop_lines(bar: 13, max_gap: 2000))
}

// Returns the line of the first blank that has metal both above and below it.
fn first_missing(edge: Str) -> Int? {
  1 + edge.size - edge.trim_start().size + try edge.trim().find(' ')
}

fn check_edges(left: Str, right: Str) {
  breaks = [(left, 1), (right, 5)].filter_map(((edge, column)) => {
    Place { line: try first_missing(edge), column }
  })

  // A mark with no upright is a mistake of its own, and either may be named.
  has_bare_mark = [left, right].any(edge => edge.contains(" T "))
  is_right = breaks.is_empty() and not has_bare_mark and left.has('T') and right.has('T')
  opening = Opening { width: 641, height: 900 }
  text = sheet(plan_gate(side_by_side([left, "HTHHHTH", right]), opening)) catch problem {
    expect not is_right
    if problem.message.contains("break") {
      expect problem.place == breaks.min_by(place => place.line)
    } else {
      expect breaks.is_empty() or has_bare_mark
    }

    return
  }

  expect is_right
  check_assembly(text, 601, 900, 2000)
}

test "a gate is built just if each edge is one piece that a rail holds" {
  (left_stock, right_stock) = each(("H", "|"), ("|", "H"))
  for left_bits in 1..128 {
    for right_bits in 1..128 {
      check_edges(
        column_of(left_bits, 7, [1, 5], left_stock),
        column_of(right_bits, 7, [1, 5], right_stock),
      )
    }
  }
}

// The tests below have inner uprights too, so their drawings are taller, with three rails.
const row_count = 9

// Says that each piece has some length and a rail to hold it, and doesn't run into another rail.
fn is_well_drawn(column: Str) -> Bool {
  not column.is_blank()
    and column.words().all(piece => piece.size > 1 and piece.has('T'))
    and [0, 4, 8].all(
      row => column[row] == 'T' or column[max(row - 1, 0)..min(row + 2, 9)].is_blank()
    )
}

const shapes: List<Text> = List
  .filled_by(512, bits => column_of(bits, row_count, [0, 4, 8], "|"))
  .filter(column => is_well_drawn(column))

const whole_tube = "THHHTHHHT"

// Says that one of these columns has a piece that goes from this row down to the next.
fn stands_under(columns: [Text], row: Int) -> Bool {
  columns.any(column => not column[row..row + 2].has(' '))
}

// Returns the first missing symbol of the first break that lacks an upright at one side.
fn first_open_break(columns: [Text]) -> Place? {
  for row in 1..row_count {
    for at, column in columns {
      if column[row - 1] == ' ' or column[row] != ' ' or column[row..].is_blank() { continue }
      next_piece = row_count - column[row..].trim_start().size
      for under in row - 1..next_piece {
        if not (stands_under(columns[..at], under) and stands_under(columns[at + 1..], under)) {
          return Place { line: row + 1, column: 2 * at + 1 }
        }
      }
    }
  }

  none
}

// Returns true if the gate is built, alone and as a pair.
fn check_gate(columns: [Text]) -> Bool {
  drawing = side_by_side(columns)
  (single, double) = (Opening { width: 641, height: 900 }, Opening { width: 1272, height: 900 })
  if first_open_break(columns) is some(expected) {
    check_refused(expected, () => { _ = plan_gate(drawing, single) })
    check_refused(expected, () => { _ = plan_pair(drawing, double, none) })
    return false
  }

  check_assembly(sheet(plan_gate(drawing, single)), 601, 900, 2000)
  _ = plan_pair(drawing, double, none)
  true
}

fn check_refused(expected: Place, action: fn() fails Problem) {
  action() catch problem {
    expect problem.message.contains("break") and problem.place == expected
    return
  }

  panic("the break on line {expected.line} is accepted")
}

test "any two uprights beside a tube are built just if no break is open to the side" {
  (is_mirrored, stock) = each((false, "|"), (true, "|"), (false, "H"), (true, "H"))
  var built = 0
  for inner in shapes {
    for outer in shapes {
      columns: List<Text> = [whole_tube, inner.replace("|", stock), outer]
      if check_gate(if is_mirrored { columns.reversed() } else { columns }) { built += 1 }
    }
  }

  // There are 48 shapes, and so 2,304 drawings.
  expect shapes.size == 48 and built == 481
}

// Each upright is a shape's number, and whether it's tube.
type Uprights = List<(u8, Bool)> where 1 <= it.size <= 4

// The first is the outermost, and is in one piece, so that an inner break is what decides.
fn side_of(uprights: Uprights) -> List<Text> {
  whole = shapes.filter(shape => shape.words().count() == 1)
  List.filled_by(uprights.size, at => {
    (number, is_tube) = uprights[at]
    choices = if at == 0 { whole[..] } else { shapes[..] }
    choices[Int(number) % choices.size].replace("|", if is_tube { "H" } else { "|" })
  })
}

test "several uprights on each side are built just if together they cover each break" (
  left: Uprights,
  right: Uprights,
) {
  _ = check_gate(side_of(left) + [whole_tube] + side_of(right).reversed())
}
