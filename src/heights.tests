import ./samples { gate_of, refusal, sketch_of }

// Lists each row's underside and top, from the top row down.
fn heights_of(rows: [Str], height: Millimeters) -> List<(Int, Int)> {
  heights = fit_heights(sketch_of(rows), gate_of(rows), height)
  heights.spans.reversed().map(span => (span.start, span.end))
}

fn height_refusal(rows: [Str], height: Millimeters) -> Text {
  refusal(() => { _ = heights_of(rows, height) })
}

test "rows share the height evenly, less the rails" {
  expect heights_of(["*=*", "H H", "T-T", "H H", "*=*"], 1094)
    == [(1054, 1094), (804, 804), (540, 554), (290, 290), (0, 40)]
}

test "up is measured to a rail's underside, and down to its top" {
  expect heights_of(["H H", "T=T 100 down", "H H", "T=T 50 up", "H H"], 1000)
    == [(1000, 1000), (860, 900), (475, 475), (50, 90), (0, 0)]
}

test "heights that cross or leave no room are refused" {
  expect height_refusal(["*=*", "H H 300 up", "H H 400 up", "*=*"], 1000)
    == "at a height of 1000 mm, there's no room for lines 2 to 3"
  expect height_refusal(["*=*", "H H 2000 up", "*=*"], 1000)
    == "at a height of 1000 mm, there's no room for lines 1 to 2"
  expect height_refusal(["*=*", "H H", "*=*"], 81)
    == "at a height of 81 mm, there's no room for lines 1 to 3"
}

test "the top and bottom rows can't be moved" {
  expect height_refusal(["*=*", "H H", "*=* 50 up"], 1000)
    == "line 3, column 5: only the rows between the gate's top and bottom can be given a height"
}
