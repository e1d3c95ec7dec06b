// Draws many gates that have braces and scrolls before, in, across and after the section. Each has
// to be on the sheet, in the panel where it was drawn.
import ../assembly { Diagonal, Ornament, check_assembly, diagonals_of, ornaments_of, parts_of }
import ../plan { Opening, plan_gate }
import ../report { sheet }
import ../samples { shop_lines }
import ../sketch

// What's drawn in each row of a panel's two inner columns. There are rails in rows 0, 4 and 10, a
// scroll in row 2, and braces between the lower rails. `scroll_bays` is how many the scroll fills.
table Infill | left: Str     | right: Str    | bays: Int | scroll_bays: Int {
  open       | "=   =     =" | "=   =     =" | 1         | 1
  barred     | "T|||+|||||T" | "T|||+|||||T" | 3         | 1
  short      | "=   =   ||T" | "T|||+|||||T" | 3         | 2
  hanging    | "=   T||   =" | "=   =   ||T" | 3         | 3
}

table Curl | symbol: Str | title: Str | percent: Int {
  s_scroll | "S"         | "S scroll" | 450
  c_scroll | "C"         | "C scroll" | 233
  spiral   | "@"         | "spiral"   | 701
}

data Panel { infill: Infill, rises: Bool, falls: Bool, scroll: Curl? }

// Columns 1 to 5 are inside the panel, and column 6 is the bar that ends it.
fn Panel.cell(self, row: Int, column: Int) -> Str {
  metal = match column {
    2 => @infill.left
    4 => @infill.right
    6 => "T|||T|||||T"
    else => "=   =     ="
  }

  if metal[row] != ' ' { return metal[row..row + 1] }
  if (row, column) == (2, 1) { return @scroll?.symbol else " " }
  match (@rises and row + column == 10, @falls and row - column == 4) {
    (true, true) => "X"
    (true, false) => "/"
    (false, true) => `\`
    (false, false) => " "
  }
}

type Panels = List<Panel> where it.size <= 2

// The section is either the whole of the `marked` panel, or else its middle bay, to stretch it.
data Order { before: Panels, marked: Panel, after: Panels, stretches: Bool, width: u8, pin: u8 }

fn Order.gate_width(self) -> Int { 900 + 11 * Int(@width) }

fn Order.middle(self) -> Panel {
  if @stretches { Panel { ..@marked, infill: :barred } } else { @marked }
}

// A short rail by the hinge gives the scrolls' row a thickness. The pin sets the short bars'
// height.
fn Order.file(self) -> Text {
  var file = shop_lines(bar: 13, brace: 10, max_gap: 250)
  file += "s-scroll 450\nc-scroll 233\nspiral 701\n"
  for row in 0..=10 {
    (start, end) = match row {
      0 | 10 => ("*=T=T", "=*")
      2 => ("T=T |", " H 200 down")
      4 => ("T=T=T", "=T 400 down")
      8 => ("H | |", " H {100 + 2 * Int(@pin)} up")
      else => ("H | |", " H")
    }

    file += start
    for panel in @before + [@middle()] + @after {
      for column in 1..=6 { file += panel.cell(row, column) }
    }

    file += "{end}\n"
  }

  file + " ".repeat(4 + 6 * @before.size) + if @stretches { "  [ ]" } else { "[     ]" }
}

// Lists the panels of the fitted gate, with how many bays each has.
fn Order.fitted(self, copies: Int) -> List<(Panel, Int)> {
  middle = if @stretches {
    List.filled(1, (@middle(), 2 + copies))
  } else {
    List.filled(copies, (@marked, @marked.infill.bays))
  }

  @before.map(panel => (panel, panel.infill.bays))
    + middle
    + @after.map(panel => (panel, panel.infill.bays))
}

fn copies_in(text: Str) -> Int {
  count = text.cut_text("with the marked section ").1 else return 1
  count.cut(' ').0.to_int() else panic("the sheet says how many times")
}

// Returns how many times the section was used.
fn check_order(order: Order) -> Int {
  opening = Opening { width: order.gate_width() + 40, height: 1300 }
  text = sheet(plan_gate(sketch.read(order.file()), opening))
  check_assembly(text, order.gate_width(), 1300, 250)
  parts = parts_of(text)
  columns = Set.of(parts.filter(part => part.is_upright).map(part => (part.left, part.right)))
    .keys()
    .sorted()

  var braces = List<Diagonal>(), scrolls = List<Ornament>(), at = 2
  for (panel, bays) in order.fitted(copies_in(text)) {
    left = columns[at].1
    brace = Diagonal { rises: true, left, right: columns[at + bays].0, bottom: 40, top: 860 }
    if panel.rises { braces.push(brace) }
    if panel.falls { braces.push(Diagonal { ..brace, rises: false }) }
    if panel.scroll is some(curl) {
      right = columns[at + panel.infill.scroll_bays].0
      strip = ((right - left) * curl.percent + 99) / 100
      scrolls.push(Ornament { shape: curl.title, left, right, middle: 1080, strip })
    }

    at += bays
  }

  expect columns.size == at + 2
  expect diagonals_of(text, parts).sorted_by(brace => (brace.left, not brace.rises)) == braces
  expect ornaments_of(text).sorted_by(scroll => scroll.left) == scrolls
  copies_in(text)
}

test "every brace and scroll is listed, and fits the panel where it was drawn" (order: Order) {
  _ = check_order(order)
}

test "a gate with everything in every panel is repeated or stretched" {
  panel = Panel { infill: each(Infill.all), rises: true, falls: true, scroll: each(Curl.all) }
  order = Order {
    before: [panel],
    marked: panel,
    after: [panel],
    stretches: each(false, true),
    width: 255,
    pin: 100,
  }

  expect check_order(order) > 1
}
