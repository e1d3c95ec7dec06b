// Draws a row of braced panels with one that's at fault, and marks each run of them as the section.
// The refusal has to name the corner where that brace's top was drawn.
import ../fitting { CopyChoice }
import ../pair { plan_pair }
import ../plan { Opening, plan_gate }
import ../samples { plan_of, refusal, shop_lines, sketch_of }
import ../shop { Millimeters }
import ../sketch { Sketch, Slope }

table Fault  | why: Str {
  too_narrow | "has a panel of only"
  has_tube   | "has a rail or a tube in its panel"
  doubled    | "shares its panel with one that slopes the same way"
  thin_ends  | "lies on thin bars, so it needs tube at each end"
}

// What's between two bars, row by row, with braces that rise. The short bar under a sound panel
// makes it two bays wide, which is enough for its brace.
table rising_rows(fault: Fault?) -> Str {
  none              => "-----,    /,   / ,  /  , /   ,/    ,--T--,  |  ,==T=="
  some(:too_narrow) => "-----,    /,   / ,  /  , /   ,/    ,-----,     ,====="
  some(:has_tube)   => "-----,    /,   / ,  /  , /   ,/ H  ,--T--,     ,====="
  some(:doubled)    => "-T---T-, |  /|/, | / | , |/ /| , | / | ,/|/  | ,-+---+-, |   | ,=T===T="
  some(:thin_ends)  => "--T--,  | /,  |/ ,  |  , /|  ,/ |  ,--+--,  |  ,==T=="
}

fn panel_row(fault: Fault?, slope: Slope, row: Int) -> Text {
  rising = rising_rows(fault).split(',').list()[row]
  if slope is :rising { return rising }
  rising.char_list().reversed().map(symbol => "{symbol}").join("").replace("/", `\`)
}

// There are three panels, and so four bars. The section goes from one of those bars to another.
data Row {
  fault: Fault,
  faulty_panel: Int,
  slope: Slope,
  sound_slope: Slope,
  open: Int,
  close: Int,
}

// The file's column for one of the four bars.
fn Row.bar_column(self, bar: Int) -> Int {
  3 + 6 * bar + if @fault is :doubled and bar > @faulty_panel { 2 } else { 0 }
}

fn Row.sketch(self) -> Sketch {
  var rows = List<Text>()
  for row in 0..=8 {
    (start, bar, end) = match row {
      0 => ("T-", "T", "-T")
      6 => ("T-", "+", "-T")
      8 => ("*=", "T", "=*")
      else => ("H ", "|", " H")
    }

    panels = List.filled_by(3, panel => {
      if panel == @faulty_panel {
        panel_row(@fault, @slope, row)
      } else {
        panel_row(none, @sound_slope, row)
      }
    })

    rows.push("{start}{bar}{panels.join(bar)}{bar}{end}")
  }

  (open, close) = (@bar_column(@open), @bar_column(@close))
  rows.push("[".pad_start(open) + "]".pad_start(close - open))
  sketch_of(rows.map(row => row[..]), shop_lines(brace: 45))
}

// Of two braces that share a panel, the one on the right is refused.
fn Row.faulty_corner(self) -> Int {
  if @slope is :rising { return @bar_column(@faulty_panel + 1) }
  @bar_column(@faulty_panel) + if @fault is :doubled { 2 } else { 0 }
}

// The first needs just one copy, and the left leaf of the last gets just one.
table Order   | width: Millimeters | is_pair: Bool | target_left: Millimeters? | choice: CopyChoice {
  as_drawn    | 440                | false         | none                      | :fewest
  repeated    | 1500               | false         | none                      | :fewest
  matched     | 1500               | false         | none                      | :nearest(25)
  equal       | 2001               | true          | none                      | :fewest
  equal_gap   | 2001               | true          | none                      | :nearest(25)
  unequal     | 3000               | true          | 1000                      | :fewest
  unequal_gap | 3000               | true          | 1000                      | :nearest(25)
  least_left  | 2000               | true          | 1                         | :fewest
}

fn Order.refusal_of(self, drawn: Sketch) -> Text {
  opening = Opening { width: @width, height: 1200 }
  refusal(() => {
    if @is_pair {
      _ = plan_pair(drawn, opening, @target_left, @choice)
    } else {
      _ = plan_gate(drawn, opening, @choice)
    }
  })
}

test "a brace is refused at its top corner, wherever it is and however it's repeated" {
  open = each(0..3)
  row = Row {
    fault: each(Fault.all),
    faulty_panel: each(0..3),
    slope: each(Slope.all),
    sound_slope: each(Slope.all),
    open,
    close: each(open + 1..4),
  }

  drawn = row.sketch()
  expected = "line 1, column {row.faulty_corner()}: the brace from this corner {row.fault.why}"
  for order in Order.all {
    expect order.refusal_of(drawn).first_bytes(expected.size) == expected
  }
}

test "a brace's refusal names the same corner whichever copy is at fault" {
  (slash, column) = each(("/", 5), (`\`, 3))
  drawn = sketch_of(["*=T=T=*", "H |{slash}| H", "*=T=T=*", "  [ ]"])

  // At 340 all six gaps are 25. Each millimeter less takes one more of them down to 24.
  opening = Opening { width: each(334..340), height: 1200 }
  expect refusal(() => { _ = plan_gate(drawn, opening, :exactly(4)) })
    == "line 1, column {column}: the brace from this corner has a panel of only 24 by 1120 mm"
}

test "a brace that's stretched with the section is refused at its top corner" {
  (high, middle, low, column) = each(
    ("H | | |/| H", "H | |/| | H", "H |/| | | H", 9),
    (`H |\| | | H`, `H | |\| | H`, `H | | |\| H`, 3),
  )

  (rail, bars) = ("T-T-T-T-T-T", "H | | | | H")
  brackets = each("  [ ]", "    [ ]", "      [ ]", "  [   ]", "    [   ]")
  rows: List<Str> = [rail, high, bars, middle, bars, low, rail, brackets]
  expect refusal(() => { _ = plan_of(rows, 1500, 1200) })
    == "line 1, column {column}: the brace from this corner {Fault.thin_ends.why}"
}
