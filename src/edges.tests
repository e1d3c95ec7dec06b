// Draws a whole middle tube, and beside it every pattern of metal and blanks that an edge can have.
import ./assembly { check_assembly }
import ./plan { Opening, plan_gate }
import ./problem { Place }
import ./report { sheet }
import ./samples { drawing_refusal, shop_lines }
import ./sketch

// Draws a column from the top, with a row for each bit. Rails reach it in rows 1 and 5.
fn edge_of(bits: Int, upright: Str) -> Text {
  List
    .filled_by(7, row => {
      if ((bits >> row) & 1) == 0 { " " } else if row is 1 | 5 { "T" } else { upright }
    })
    .join("")
}

fn file_of(left: Str, right: Str) -> Text {
  var file = ""
  for row in 0..7 {
    (first, last) = (left[row..row + 1], right[row..row + 1])
    rails = [first, last].map(symbol => if symbol == "T" { "=" } else { " " })
    file += "{first}{rails[0]}{if rails.has("=") { "T" } else { "H" }}{rails[1]}{last}\n"
  }

  file + shop_lines(bar: 13, max_gap: 1000)
}

// Returns the line of the first blank that has metal both above and below it.
fn first_missing(edge: Str) -> Int? {
  1 + edge.size - edge.trim_start().size + try edge.trim().find(' ')
}

test "a gate is built just if each edge is one piece that a rail holds" {
  (left_stock, right_stock) = each(("H", "|"), ("|", "H"))
  for left_bits in 1..128 {
    for right_bits in 1..128 {
      check_gate(edge_of(left_bits, left_stock), edge_of(right_bits, right_stock))
    }
  }
}

fn check_gate(left: Str, right: Str) {
  breaks = [(left, 1), (right, 5)].filter_map(((edge, column)) => {
    Place { line: try first_missing(edge), column }
  })

  // A mark with no upright is a mistake of its own, and either may be named.
  has_bare_mark = [left, right].any(edge => edge.contains(" T "))
  is_right = breaks.is_empty() and not has_bare_mark and left.has('T') and right.has('T')
  opening = Opening { width: 641, height: 900 }
  text = sheet(plan_gate(sketch.read(file_of(left, right)), opening)) catch problem {
    expect not is_right
    if problem.message.contains("break") {
      expect problem.place == breaks.min_by(place => place.line)
    } else {
      expect breaks.is_empty() or has_bare_mark
    }

    return
  }

  expect is_right
  check_assembly(text, 601, 900, 1000)
}

test "a finial doesn't fill a break" {
  expect drawing_refusal(["*=T", "| |", "*=T", "^ |", "| |", "*=T"])
    == "line 4, column 1: an outermost upright has to be one piece, and this one has a break"
}
