import ./samples { plan_of }

test "a mitre is one weld, and so is each hole and each end that stops" {
  rows: List<Str> = [
    "  |",
    "*=+=T=*",
    "H | | H",
    "T=+=T=T",
    "H | | H",
    "*=T=T=*",
  ]
  welds = count_welds(plan_of(rows, 448, 1000))
  expect welds == Welds { mitres: 4, butts: 7, holes: 2 }
  expect welds.total() == 13
}

test "a finial takes a weld, and no part of the height" {
  plan = plan_of(["^ ^", "H H", "T=T"], 200, 1000)
  expect count_welds(plan) == Welds { butts: 2, finials: 2 }
  expect plan.heights.at(1).end == 1000
}

test "a scroll is welded at both sides" {
  expect count_welds(plan_of(["H H", "HSH", "T=T"], 200, 1000)) == Welds { butts: 2, scrolls: 2 }
}

test "a brace is welded at its ends and to each bar that it really crosses" {
  (short_bar, crossings) = each((228, 1), (229, 2), (260, 2), (280, 2))
  short_row = "H | | H {short_bar} up"
  rows: List<Str> = ["*===T=*", "H   |/H", "H   | H", "H  /| H", short_row, "H/| | H", "*=T=T=*"]

  // The brace is 228.3 up where it reaches the short bar.
  welds = count_welds(plan_of(rows, 250, 800))
  expect welds.brace_ends == 2
  expect welds.brace_crossings == crossings
}

test "a falling brace is low on the right, so that's where it crosses a short bar" {
  (short_bar, crossings) = each((228, 1), (229, 2), (260, 2), (280, 2))
  short_row = "H | | H {short_bar} up"
  rows: List<Str> = [`*=T===*`, `H\|   H`, `H |   H`, `H |\  H`, short_row, `H | |\H`, `*=T=T=*`]

  // This is the rising brace's gate, seen from behind.
  expect count_welds(plan_of(rows, 250, 800)).brace_crossings == crossings
}
