// The settings, drawings and helpers that the tests share.
import ./fitting { CopyChoice }
import ./gate { Gate }
import ./pair { Pair, plan_pair }
import ./plan { Opening, Plan, plan_gate }
import ./problem { Problem }
import ./shop { Millimeters }
import ./sketch { Sketch }
import ./tracing

// Writes a shop's settings on six lines. A test names only those that it changes.
pub fn shop_lines(
  tube: Int = 40,
  bar: Int = 14,
  brace: Int = 25,
  max_gap: Int = 100,
  hinge: Int = 30,
  latch: Int = 10,
) -> Text {
  "tube {tube}\nbar {bar}\nbrace {brace}\nmax-gap {max_gap}\nhinge {hinge}\nlatch {latch}\n"
}

// This shop makes no C scrolls.
pub const usual_shop: Text = shop_lines() + "s-scroll 450\nspiral 700"

// With round sizes and no clearances, the gaps are easy to work out by hand.
pub fn round_shop(max_gap: Int) -> Text {
  shop_lines(tube: 20, bar: 10, max_gap: max_gap, hinge: 0, latch: 0)
}

pub fn light_shop(latch: Int = 6) -> Text {
  shop_lines(tube: 30, bar: 12, brace: 20, hinge: 25, latch: latch)
}

pub const garden: Str = embed "../examples/garden.gate"
pub const drive: Str = embed "../examples/drive.gate"
pub const dog_bars: Str = embed "../examples/dog-bars.gate"

// One bar passes through two rails, and the other stops at each.
pub const wicket: List<Str> = [
  "  |",
  "*=+=T=* 100 down",
  "H | | H",
  "T=+=T=T 300 up",
  "H | | H",
  "*=T=T=*",
]

pub const no_section: List<Str> = [
  "*=T=T=*",
  "H | | H",
  "*=T=T=*",
]

pub const two_bars: List<Str> = no_section + ["  [ ]"]

// No number of copies closes the gap under the top rail.
pub const open_top: List<Str> = [
  "*=====*",
  "H     H",
  "H | | H",
  "*=T=T=*",
  "  [ ]",
]

// The middle gap under the top rail lies across the whole section, so it widens with each copy.
pub const growing_gap: List<Str> = [
  "*=======T=====T=======*",
  "H       |     |       H",
  "H | | | | | | | | | | H",
  "*=T=T=T=T=T=T=T=T=T=T=*",
  "          [ ]",
]

// Each copy narrows the brace's panel.
pub const braced_bay: List<Str> = [
  "*=T=T=*",
  "H |/| H",
  "*=T=T=*",
  "  [ ]",
]

// Draws a tube rail that stops at the row's first mark and its last. Returns none if the row has
// fewer than two marks.
pub fn with_rail(row: Str) -> Text? {
  marks = row.replace("+", "T")
  (from, to) = (try marks.find('T'), try marks.find_last('T'))
  if from == to { return none }
  "{row[..from]}T{row[from + 1..to].replace(" ", "=")}T{row[to + 1..]}"
}

// The drawing comes first, so that its row 1 is the file's line 1.
pub fn sketch_of(rows: [Str], shop: Str = usual_shop) -> Sketch {
  sketch.read("{rows.join("\n")}\n{shop}")
}

pub fn refusal(action: fn() fails Problem) -> Text {
  action() catch problem { return problem.describe() }
  "accepted"
}

pub fn gate_of(rows: [Str]) -> Gate { tracing.trace_gate(sketch_of(rows)) }

pub fn drawing_refusal(rows: [Str]) -> Text {
  refusal(() => { _ = gate_of(rows) })
}

pub fn plan_of(rows: [Str], width: Millimeters, height: Millimeters) -> Plan {
  plan_gate(sketch_of(rows), Opening { width, height })
}

pub fn pair_of(
  rows: [Str],
  width: Millimeters,
  target_left: Millimeters? = none,
  choice: CopyChoice = :fewest,
) -> Pair {
  plan_pair(sketch_of(rows), Opening { width, height: 1000 }, target_left, choice)
}
