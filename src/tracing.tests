import ./samples { gate_of, drawing_refusal }

fn extents(column: Column) -> List<(Int, Int)> {
  column.uprights.map(each => (each.top, each.bottom))
}

test "a bar is one piece where it passes through a rail, and two where it stops at one" {
  gate = gate_of([
    "  |",
    "*=+=T=*",
    "H | | H",
    "T=+=T=T",
    "H | | H",
    "*=T=T=*",
  ])
  expect gate.columns.map(column => column.stock) == [:tube, :bar, :bar, :tube]
  expect extents(gate.columns[0]) == [(1, 5)]
  expect extents(gate.columns[1]) == [(0, 5)]
  expect extents(gate.columns[2]) == [(1, 3), (3, 5)]
  expect gate.rails.map(rail => (rail.row, rail.reach.from, rail.reach.to))
    == [(1, 0, 3), (3, 0, 3), (5, 0, 3)]
}

test "a rail is one piece where it passes through a tube, and two where it stops at one" {
  gate = gate_of([
    "H H H",
    "T-+-T",
    "H H H",
    "T=T=T",
    "H H H",
  ])
  expect gate.rails == [
    Rail { row: 1, reach: Reach { from: 0, to: 2 }, stock: :bar },
    Rail { row: 3, reach: Reach { from: 0, to: 1 }, stock: :tube },
    Rail { row: 3, reach: Reach { from: 1, to: 2 }, stock: :tube },
  ]
  expect gate.columns.all(column => extents(column) == [(0, 4)])
}

test "metal that meets without a mark is refused" {
  expect drawing_refusal(["*===*", "H | H", "*=T=*"])
    == "line 2, column 3: this upright meets a rail with no junction mark"
  expect drawing_refusal(["*=*", "H H", "H=H"])
    == "line 3, column 2: a rail has to end at a junction mark"
  expect drawing_refusal(["=T=*", " H H"])
    == "line 1, column 1: a rail has to end at a junction mark"
}

test "a line keeps to one stock" {
  expect drawing_refusal(["*=*", "H H", "| H"])
    == "line 3, column 1: a column can't mix tube and bar"
  expect drawing_refusal(["*=-*", "H  H"]) == "line 1, column 3: a row can't mix tube and bar rails"
}

test "a loose piece is refused" {
  loose = "this upright isn't joined to the rest of the gate"
  expect drawing_refusal(["*=* |", "H H"]) == "line 1, column 5: {loose}"
  expect drawing_refusal(["*=* |", "H H |"]) == "line 1, column 5: {loose}"
  expect drawing_refusal(["*=* *=*", "H H H H"]) == "line 1, column 5: {loose}"
  expect drawing_refusal(["H H", "H H"]) == "the drawing has no rail"
}

test "a finial belongs to the upright under it" {
  gate = gate_of(["  ^", "  | |", "*=+=+=*", "H | | H"])
  expect gate.columns.map(column => column.uprights[0].has_finial) == [false, true, false, false]
  expect drawing_refusal(["^", "*=*", "H H"])
    == "line 1, column 1: a finial has to stand on the end of an upright"
  expect drawing_refusal(["*=*", "H H", "^ H", "H H", "*=*"])
    == "line 2, column 1: an upright can't go on above a finial"
}

test "a scroll lies between the nearest uprights in its row" {
  rows: List<Str> = [
    "*=====T===*",
    "H  S  | @ H",
    "H |   |   H",
    "*=T===T===*",
  ]
  expect gate_of(rows).scrolls == [
    Scroll { row: 1, reach: Reach { from: 0, to: 2 }, shape: :s_scroll, percent: 450 },
    Scroll { row: 1, reach: Reach { from: 2, to: 3 }, shape: :spiral, percent: 700 },
  ]
}

test "a scroll needs a gap of its own, and the shop's figure for it" {
  expect drawing_refusal(["*=*", "H H S"])
    == "line 2, column 5: a scroll needs an upright on each side"
  expect drawing_refusal(["*==*", "HS@H"])
    == "line 2, column 3: two scrolls can't fill the same gap"
  expect drawing_refusal(["*=*", "HCH"])
    == "line 2, column 2: this scroll needs the setting c-scroll"
  expect drawing_refusal(["*=*", "H H", "S H", "H H", "*=*"])
    == "line 2, column 1: this upright runs into a scroll"
}

test "a scroll can't share its gap with a finial" {
  rows: List<Str> = ["*=======*", each("H S ^   H", "H   ^ S H"), "H   |   H", "*===T===*"]
  expect drawing_refusal(rows) == "line 2, column 5: this finial is in a scroll's way"
  expect drawing_refusal(["*===*", "H S H", "H ^ H", "H | H", "*=T=*"]) == "accepted"
}
