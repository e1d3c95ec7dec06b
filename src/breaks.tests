import ./samples { drawing_refusal }

test "a finial doesn't fill a break" {
  expect drawing_refusal(["*=T", "| |", "*=T", "^ |", "| |", "*=T"])
    == "line 4, column 1: an outermost upright has to be one piece, and this one has a break"
}
