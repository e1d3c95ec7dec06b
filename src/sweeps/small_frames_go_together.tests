// Draws every small frame, however odd, and checks that the pieces on its sheet go together. These
// have what ordinary gates seldom do, such as thin rails through tubes and mitres that zigzag.
import ../assembly { check_assembly, parts_of }
import ../plan { Opening, plan_gate }
import ../report { sheet }
import ../samples { shop_lines }
import ../sketch

// The junctions are on a grid of three by three. Each number has a bit for each of its items: the
// six links that go down from a junction, the six that go right, the rows and then the columns that
// are tube, and the junctions that are drawn as T even if + or * would do.
data Frame { uprights: Int, rails: Int, tubes: Int, stops: Int }

fn has_bit(bits: Int, at: Int) -> Bool { ((bits >> at) & 1) == 1 }

fn Frame.goes_down(self, row: Int, column: Int) -> Bool {
  0 <= row < 2 and has_bit(@uprights, 3 * row + column)
}

fn Frame.goes_right(self, row: Int, column: Int) -> Bool {
  0 <= column < 2 and has_bit(@rails, 2 * row + column)
}

fn Frame.rail(self, row: Int) -> Str {
  if has_bit(@tubes, row) { "=" } else { "-" }
}

fn Frame.upright(self, column: Int) -> Str {
  if has_bit(@tubes, 3 + column) { "H" } else { "|" }
}

fn Frame.symbol(self, row: Int, column: Int) -> Str {
  uprights = [row - 1, row].count(from => @goes_down(from, column))
  rails = [column - 1, column].count(from => @goes_right(row, from))
  match (uprights, rails) {
    (0, 0) => " "
    (0, _) => @rail(row)
    (_, 0) => @upright(column)
    _ if has_bit(@stops, 3 * row + column) => "T"
    (1, 1) => "*"
    (2, 2) if @rail(row) == "-" or @upright(column) == "|" => "+"
    else => "T"
  }
}

fn Frame.file(self) -> Text {
  var file = shop_lines(bar: 13, max_gap: 1000)
  for row in 0..3 {
    var level = "", below = ""
    for column in 0..3 {
      level += @symbol(row, column) + if @goes_right(row, column) { @rail(row) } else { " " }
      below += if @goes_down(row, column) { @upright(column) + " " } else { "  " }
    }

    file += "{level}\n{below}\n"
  }

  file
}

// These are the only things that can be wrong with such a drawing.
const faults: List<Text> = [
  "a rail has to end at a junction mark",
  "this upright isn't joined to the rest of the gate",
  "a file holds one drawing, with no other lines between its rows",
  "the drawing has no rail",
  "there's no drawing",
]

// Returns none if the frame is refused.
fn checked_sheet(frame: Frame) -> Text? {
  opening = Opening { width: 641, height: 900 }
  text = sheet(plan_gate(sketch.read(frame.file()), opening)) catch problem {
    expect faults.has(problem.message)
    return none
  }

  check_assembly(text, 601, 900, 1000)
  text
}

test "every small frame goes together, or is refused for a piece that's loose" {
  // Nothing is tube, only the rails, only the uprights, the outside, or everything.
  tubes = each(0b000_000, 0b000_111, 0b111_000, 0b101_101, 0b111_111)
  stops = each(0, 0b111_111_111)
  var accepted = 0
  for uprights in 0..64 {
    for rails in 0..64 {
      if checked_sheet(Frame { uprights, rails, tubes, stops }) is not none { accepted += 1 }
    }
  }

  // That's how many of the 4,096 are in one piece, and have a rail, with an upright at each end.
  expect accepted == 412
}

test "a small frame with any mix of stock and marks goes together, or is refused" (
  uprights: u8,
  rails: u8,
  tubes: u8,
  stops: u16,
) {
  // Small numbers are the likeliest, so they stand for the frames that have the most metal.
  _ = checked_sheet(Frame { uprights: ~uprights, rails: ~rails, tubes, stops })
}

test "a thin rail through a tube is listed whole, and the tube is drilled" {
  text = checked_sheet(Frame { uprights: 63, rails: 63, tubes: 0b111_101, stops: 0 }) else ""
  parts = parts_of(text)
  expect parts.filter(part => not part.is_tube).map(part => (part.left, part.right)) == [(40, 561)]
  expect parts.flat_map(part => part.holes) == [821]
}
