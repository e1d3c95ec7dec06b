import ./samples { plan_of }

test "a mitre is one weld, and so is each hole and each end that stops" {
  rows: List<Str> = [
    "  |",
    "*=+=T=*",
    "H | | H",
    "T=+=T=T",
    "H | | H",
    "*=T=T=*",
  ]
  welds = count_welds(plan_of(rows, 448, 1000))
  expect welds == Welds { mitres: 4, butts: 7, holes: 2 }
  expect welds.total() == 13
}

test "a finial takes a weld, and no part of the height" {
  plan = plan_of(["^ ^", "H H", "T=T"], 200, 1000)
  expect count_welds(plan) == Welds { butts: 2, finials: 2 }
  expect plan.heights.at(1).end == 1000
}

test "a scroll is welded at both sides" {
  expect count_welds(plan_of(["HSH", "T=T"], 200, 1000)) == Welds { butts: 2, scrolls: 2 }
}
