// Draws many gates, and checks that the pieces on each one's sheet go together.
import ../assembly { check_assembly, parts_of }
import ../plan { Opening, plan_gate }
import ../report { sheet }
import ../samples { dog_bars, garden, shop_lines }
import ../sketch

// What a column holds in each of the nine rows of a gate with three rails, from the top. A dot is
// whichever rail runs there. `pieces` is how many uprights that makes.
table Design  | drawn: Str  | pieces: Int {
  plain       | "  T||+||T" | 1
  spear       | "^|+||+||T" | 1
  split       | "  T||T||T" | 2
  split_spear | " |+||T||T" | 2
  dog_bar     | "  . |+||T" | 1
  lower_bar   | "  .  T||T" | 1
  hanging_bar | "  T||T  ." | 1
  mullion     | "  THHTHHT" | 1
}

table Stile | drawn: Str {
  mitred    | "  *HHTHH*"
  square    | "  THHTHHT"
  horned    | " HTHHTHH*"
  thin      | "  *||T||*"
}

type Extra = Int where 0 <= it <= 60
type Designs = List<Design> where it.size <= 3

data Order {
  stile: Stile,
  before: Designs,
  first: Design,
  rest: Designs,
  after: Designs,
  has_thin_rail: Bool,
  sizes: (Extra, Extra, Extra, Extra, Extra),
  width: u8,
}

fn Order.max_gap(self) -> Int { 90 + @sizes.2 }
fn Order.gate_width(self) -> Int { 500 + 7 * Int(@width) }

fn Order.columns(self, copies: Int) -> List<Design> {
  var columns = copy @before
  for _ in 0..copies { columns.append([@first] + @rest) }
  columns + [@first] + @after
}

// Draws the section `copies` times over, and marks the first of them if it's to be repeated.
fn Order.file(self, copies: Int, is_marked: Bool) -> Text {
  columns = [@stile.drawn] + @columns(copies).map(design => design.drawn) + [@stile.drawn]
  bar = 8 + @sizes.0 / 4
  var file = shop_lines(
    tube: bar + 1 + @sizes.1,
    bar: bar,
    max_gap: @max_gap(),
    hinge: @sizes.3,
    latch: @sizes.4,
  )
  for row in 0..9 {
    fill = if row == 5 and @has_thin_rail { "-" } else if row is 2 | 5 | 8 { "=" } else { " " }
    file += columns.map(column => column[row..row + 1].replace(".", fill)).join(fill) + "\n"
  }

  if is_marked {
    file += "{"  ".repeat(@before.size + 1)}[{" ".repeat(2 * @rest.size + 1)}]"
  }

  file
}

fn sheet_for(file: Str, width: Int, height: Int) -> Text? {
  sheet(plan_gate(sketch.read(file), Opening { width, height })) catch _ { none }
}

fn Order.sheet(self, copies: Int, is_marked: Bool) -> Text? {
  sheet_for(@file(copies, is_marked), @gate_width() + @sizes.3 + @sizes.4, 1300)
}

// The slow way to repeat a section is to draw it once more each time, until the gate is accepted.
fn check_order(order: Order) -> Bool {
  marked = order.sheet(1, is_marked: true)
  for copies in 1..=order.gate_width() / (9 * (order.rest.size + 1)) {
    drawn_out = order.sheet(copies, is_marked: false) else continue
    expect marked.map(text => text.replace(", with the marked section {copies} times", ""))
      == drawn_out
    check_assembly(drawn_out, order.gate_width(), 1300, order.max_gap())
    expect parts_of(drawn_out).count(part => part.is_upright)
      == 2 + order.columns(copies).sum(design => design.pieces)
    return true
  }

  expect marked is none
  false
}

test "any gate goes together, with the fewest copies that would do" (order: Order) {
  _ = check_order(order)
}

test "every design can be built beside a spear" {
  order = Order {
    stile: each(Stile.all),
    before: [],
    first: :spear,
    rest: [each(Design.all)],
    after: [],
    has_thin_rail: each(false, true),
    sizes: (21, 26, 10, 30, 10),
    width: 70,
  }

  expect check_order(order)
}

const symbols = ` H|=-+T*^SC@/\X[]5`

fn drawing_start(example: Str) -> Int {
  2 + (example.find_bytes("\n\n") else panic("a blank line comes before the drawing"))
}

// Overwrites characters of an example's drawing. Returns true if it's still accepted.
fn check_slips(example: Str, slips: [(Int, u8)]) -> Bool {
  var file = copy example.bytes
  for (at, symbol) in slips { file[at] = symbol }
  text = sheet_for(file.utf8() else panic("it's ASCII"), 1000, 1200) else return false
  check_assembly(text, if example == garden { 960 } else { 950 }, 1200, 100)
  true
}

test "a drawing with one slip is refused, or else still goes together" {
  (example, harmless) = each((garden, 105), (dog_bars, 16))
  var accepted = 0
  for at in drawing_start(example)..example.size {
    for symbol in symbols.bytes {
      if check_slips(example, [(at, symbol)]) and symbol != example[at] { accepted += 1 }
    }
  }

  // That's how many of the slips draw another gate that can be built.
  expect accepted == harmless
}

test "a drawing with several slips is refused, or else still goes together" (
  is_garden: Bool,
  slips: List<(u8, u8)>,
) {
  example = if is_garden { garden } else { dog_bars }
  start = drawing_start(example)
  placed = slips.map(((at, symbol)) => {
    (start + Int(at) % (example.size - start), symbols[Int(symbol) % symbols.size])
  })

  _ = check_slips(example, placed)
}
