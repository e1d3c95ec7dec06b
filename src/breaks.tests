// Draws a whole tube, and on either side of it uprights that are short or broken in any way.
import ./assembly { check_assembly }
import ./pair { plan_pair }
import ./plan { Opening, plan_gate }
import ./problem { Place, Problem }
import ./report { sheet }
import ./samples { shop_lines }
import ./sketch

const row_count = 9

// Draws a column from the top, with a row for each bit. Rails reach it in rows 0, 4 and 8.
fn column_of(bits: Int) -> Text {
  List
    .filled_by(row_count, row => {
      if ((bits >> row) & 1) == 0 { " " } else if row % 4 == 0 { "T" } else { "|" }
    })
    .join("")
}

// Says that each piece has some length and a rail to hold it, and doesn't run into another rail.
fn is_well_drawn(column: Str) -> Bool {
  not column.is_blank()
    and column.words().all(piece => piece.size > 1 and piece.has('T'))
    and [0, 4, 8].all(
      row => column[row] == 'T' or column[max(row - 1, 0)..min(row + 2, 9)].is_blank()
    )
}

const shapes: List<Text> = List.filled_by(512, column_of).filter(column => is_well_drawn(column))

const whole_tube = "THHHTHHHT"

// A rail runs from its row's first mark to the last. The drawing's first row is the file's.
fn file_of(columns: [Text]) -> Text {
  var file = ""
  for row in 0..row_count {
    text = columns.map(column => column[row..row + 1]).join(" ")
    (from, to) = (text.find('T') else 0, text.find_last('T') else 0)
    line = if from == to {
      text.replace("T", "H")
    } else {
      "{text[..from]}{text[from..to].replace(" ", "=")}{text[to..]}"
    }

    file += "{line}\n"
  }

  file + shop_lines(bar: 13, max_gap: 2000)
}

// Says that one of these columns has a piece that goes from this row down to the next.
fn stands_under(columns: [Text], row: Int) -> Bool {
  columns.any(column => not column[row..row + 2].has(' '))
}

// Returns the first missing symbol of the first break that lacks an upright at one side.
fn first_open_break(columns: [Text]) -> Place? {
  for row in 1..row_count {
    for at, column in columns {
      if column[row - 1] == ' ' or column[row] != ' ' or column[row..].is_blank() { continue }
      next_piece = row_count - column[row..].trim_start().size
      for under in row - 1..next_piece {
        if not (stands_under(columns[..at], under) and stands_under(columns[at + 1..], under)) {
          return Place { line: row + 1, column: 2 * at + 1 }
        }
      }
    }
  }

  none
}

// Returns true if the gate is built, alone and as a pair.
fn check_gate(columns: [Text]) -> Bool {
  drawing = sketch.read(file_of(columns))
  (single, double) = (Opening { width: 641, height: 900 }, Opening { width: 1272, height: 900 })
  if first_open_break(columns) is some(expected) {
    check_refused(expected, () => { _ = plan_gate(drawing, single) })
    check_refused(expected, () => { _ = plan_pair(drawing, double, none) })
    return false
  }

  check_assembly(sheet(plan_gate(drawing, single)), 601, 900, 2000)
  _ = plan_pair(drawing, double, none)
  true
}

fn check_refused(expected: Place, action: fn() fails Problem) {
  action() catch problem {
    expect problem.message.contains("break") and problem.place == expected
    return
  }

  panic("the break on line {expected.line} is accepted")
}

test "any two uprights beside a tube are built just if no break is open to the side" {
  (is_mirrored, stock) = each((false, "|"), (true, "|"), (false, "H"), (true, "H"))
  var built = 0
  for inner in shapes {
    for outer in shapes {
      columns: List<Text> = [whole_tube, inner.replace("|", stock), outer]
      if check_gate(if is_mirrored { columns.reversed() } else { columns }) { built += 1 }
    }
  }

  // There are 48 shapes, and so 2,304 drawings.
  expect shapes.size == 48 and built == 481
}

// Each upright is a shape's number, and whether it's tube.
type Uprights = List<(u8, Bool)> where 1 <= it.size <= 4

// The first is the outermost, and is in one piece, so that an inner break is what decides.
fn side_of(uprights: Uprights) -> List<Text> {
  whole = shapes.filter(shape => shape.words().count() == 1)
  List.filled_by(uprights.size, at => {
    (number, is_tube) = uprights[at]
    choices = if at == 0 { whole[..] } else { shapes[..] }
    choices[Int(number) % choices.size].replace("|", if is_tube { "H" } else { "|" })
  })
}

test "so are several on each side, which may cover a break between them" (
  left: Uprights,
  right: Uprights,
) {
  _ = check_gate(side_of(left) + [whole_tube] + side_of(right).reversed())
}
