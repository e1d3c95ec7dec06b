import ./samples { gate_of }

fn pairs_at(rows: [Str], level: Int) -> List<(Int, Int)> {
  gaps_of(gate_of(rows)).filter(gap => gap.level == level).map(gap => (gap.left, gap.right))
}

test "the gap above a short bar reaches past it" {
  rows: List<Str> = [
    "*=====T=*",
    "H     | H",
    "H |   | H",
    "*=T===T=*",
  ]
  expect pairs_at(rows, each(1, 3)) == [(0, 2), (2, 3)]
  expect pairs_at(rows, each(4, 5)) == [(0, 1), (1, 2), (2, 3)]
}

test "a gap between two rows is found" {
  rows: List<Str> = [
    "*=T===*",
    "H |   H",
    "H   | H",
    "*===T=*",
  ]
  expect pairs_at(rows, 3) == [(0, 3)]
}

test "spears have gaps, but horns and feet don't" {
  rows: List<Str> = [
    "H     H",
    "H | | H",
    "T=+=+=T",
    "H | | H",
    "T=T=T=T",
    "H     H",
  ]
  expect pairs_at(rows, each(0, 1, 9, 10)) == []
  expect pairs_at(rows, 2) == [(0, 1), (1, 2), (2, 3)]
}
