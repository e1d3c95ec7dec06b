// Draws a braced panel in every mix of stock, with a thin bar that's in it, beside it or absent.
import ../assembly { check_assembly }
import ../plan { Opening, plan_gate }
import ../problem { Place }
import ../report { sheet }
import ../samples { shop_lines, sketch_of }
import ../sketch { Sketch }

// What the panel's middle column holds, from the top. A dot is whichever rail runs there. The panel
// is between rows 2 and 8.
table Middle | drawn: Str    | is_inside: Bool {
  absent     | ". .     . ." | false
  outside    | "T|T     T|T" | false
  whole      | "T|+|||||+|T" | true
  between    | ". T|||||T ." | true
  hanging    | ". T|    . ." | true
  standing   | ". .    |T ." | true
}

// The panel's four sides are given by their symbols.
data Panel {
  left: Str,
  right: Str,
  top: Str,
  bottom: Str,
  middle: Middle,
  falls: Bool,
  rises: Bool,
}

fn Panel.cell(self, row: Int, column: Int) -> Str {
  rail = match row {
    0 | 10 => "="
    2 => @top
    8 => @bottom
    else => " "
  }

  if column is 0 | 2 | 8 | 10 {
    if rail != " " { return "T" }
    return if column == 2 { @left } else if column == 8 { @right } else { "H" }
  }

  drawn = @middle.drawn[row..row + 1]
  if column == 5 and drawn != "." and drawn != " " { return drawn }
  if not (2 < row < 8) { return rail }
  match (@falls and row == column, @rises and row + column == 10) {
    (true, true) => "X"
    (true, false) => `\`
    (false, true) => "/"
    (false, false) => " "
  }
}

fn Panel.sketch(self) -> Sketch {
  rows = List.filled_by(11, row => List.filled_by(11, column => @cell(row, column)).join(""))
  sketch_of(rows.map(row => row[..]), shop_lines(max_gap: 1000))
}

// Returns the top corner of the first brace that lies on a thin bar and has a thin corner.
fn Panel.loose_brace(self) -> Place? {
  if not @middle.is_inside { return none }
  if @falls and [@left + @top, @right + @bottom].has("|-") { return Place { line: 3, column: 3 } }
  if @rises and [@right + @top, @left + @bottom].has("|-") { return Place { line: 3, column: 9 } }
  none
}

test "a brace is built unless it lies on a thin bar and has no tube at one end" {
  (falls, rises) = each((true, false), (false, true), (true, true))
  panel = Panel {
    left: each("H", "|"),
    right: each("H", "|"),
    top: each("=", "-"),
    bottom: each("=", "-"),
    middle: each(Middle.all),
    falls,
    rises,
  }

  text = sheet(plan_gate(panel.sketch(), Opening { width: 641, height: 900 })) catch problem {
    expect problem.message.contains("thin") and problem.place == panel.loose_brace()
    return
  }

  expect panel.loose_brace() is none
  check_assembly(text, 601, 900, 1000)
}
