// Draws a short or broken bar in a brace's panel, and moves its tip a millimeter at a time.
import ../assembly { check_assembly, welds_named }
import ../plan { Opening, plan_gate }
import ../report { sheet }
import ../samples { shop_lines }
import ../sketch

// The bar, from the top. Its tip is in row 4, and a broken one begins again 10 mm below that.
table Bar  | drawn: Str {
  standing | "=   ||||T"
  hanging  | "T||||   ="
  broken   | "T|||| ||T"
}

// A whole bar on its left moves it off the middle of the panel.
data Panel { bar: Bar, rises: Bool, has_whole_bar: Bool, tip: Int }

fn Panel.cell(self, row: Int, column: Int) -> Str {
  metal = match column {
    0 | 8 => "*HHHHHHH*"
    2 if @has_whole_bar => "T|||||||T"
    4 => @bar.drawn
    else => "=       ="
  }

  if metal[row] != ' ' { return metal[row..row + 1] }
  if @rises and row + column == 8 { "/" } else if not @rises and row == column { `\` } else { " " }
}

fn Panel.file(self) -> Text {
  var file = shop_lines(max_gap: 110)
  for row in 0..=8 {
    for column in 0..=8 { file += @cell(row, column) }
    if row == 4 { file += " {@tip} up" }
    if row == 6 and @bar is :broken { file += " {@tip - 10} up" }
    file += "\n"
  }

  file
}

test "each piece under a brace's center line is one weld, wherever its tip is" {
  // The panel is 94 by 1128, so the line climbs 12 mm for each one across, and meets corners
  // exactly. It's over the bar from `low` up to `high`.
  (rises, has_whole_bar, low, high) = each(
    (true, false, 520, 688),
    (false, false, 520, 688),
    (true, true, 736, 904),
    (false, true, 304, 472),
  )

  bar = each(Bar.all)
  for tip in 100..1100 {
    drawing = sketch.read(Panel { bar, rises, has_whole_bar, tip }.file())
    text = sheet(plan_gate(drawing, Opening { width: 214, height: 1208 }))
    check_assembly(text, 174, 1208, 110)
    pieces_crossed = [
      has_whole_bar,
      bar is :standing and tip >= low,
      bar is :hanging | :broken and tip <= high,
      bar is :broken and tip - 10 >= low,
    ]

    expect welds_named(text, "brace crossings") == pieces_crossed.count(it => it)
  }
}
