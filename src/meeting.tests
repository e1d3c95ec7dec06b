import ./samples { pair_of, refusal }

fn meeting_refusal(rows: [Str], width: Int) -> Text {
  refusal(() => { _ = pair_of(rows, width) })
}

fn too_wide(line: Int, column: Int, gap: Int) -> Text {
  "line {line}, column {column}: the gap across the meeting would be {gap} mm, and max-gap is 100"
}

test "the limit holds between the spears on each side of the meeting" {
  rows: List<Str> = [
    "  |",
    "*=+=*",
    "H | H",
    "*=T=*",
  ]

  // Each spear is a gap of 5 and a stile of 40 from the meeting.
  expect meeting_refusal(rows, 278) == "accepted"
  expect meeting_refusal(rows, 279) == too_wide(2, 5, 101)
}

test "the widest gap is given, at the latch upright's top and not at its finial" {
  rows: List<Str> = [
    "  |",
    "  | |",
    "T=+=T ^",
    "H | | H",
    "T=T=T=T",
  ]
  expect meeting_refusal(rows, 406) == too_wide(4, 7, 198)
}

test "hinge stiles that stand alone as horns or feet are let off, if they're tube" {
  (stile, answer) = each(("H", "accepted"), ("|", too_wide(2, 3, 230)))
  middle = "{stile} H"
  expect meeting_refusal([stile, "T=T", middle, "T=T"], 318) == answer
  expect meeting_refusal(["T=T", middle, "T=T", stile], 318) == answer.replace("line 2", "line 1")
}

test "a hinge stile that stands alone between two rails isn't let off" {
  rows: List<Str> = [
    "T=T",
    "H |",
    "H",
    "H   | H",
    "T===T=T",
  ]
  expect meeting_refusal(rows, 298) == too_wide(4, 7, 158)
}

test "the horn of a middle tube isn't let off at the meeting" {
  rows: List<Str> = [
    "  H",
    "T=T=T",
    "H H H",
    "T=T=T",
  ]
  expect meeting_refusal(rows, 350) == too_wide(2, 5, 110)
}

test "the other leaf doesn't close a break that's open to the meeting" {
  expect meeting_refusal(["T=T", "H |", "H", "H | H", "T=T=T"], 298)
    == "line 3, column 3: this upright has a break that's open to the gate's side"
}
