import ./samples { gate_of, refusal, sketch_of }

fn repeated(rows: [Str], copies: Int) -> Gate {
  gate = gate_of(rows)
  brackets = sketch_of(rows).brackets else panic("the test marks a section")
  marked_section(gate, brackets).repeat(gate, copies)
}

fn section_refusal(rows: [Str]) -> Text {
  refusal(() => { _ = repeated(rows, 1) })
}

// Forgets where the columns were drawn.
fn shape(gate: Gate) -> Gate {
  Gate { ..gate, columns: gate.columns.map(column => Column { ..column, drawn_at: 0 }) }
}

test "repeating a section gives the gate that would be drawn in full" {
  short: List<Str> = [
    "*=T=====T=*",
    "H |     | H",
    "T-T-T-T-T-T",
    "H | | | | H",
    "*=T=T=T=T=*",
    "  [     ]",
  ]
  full: List<Str> = [
    "*=T=====T=====T=====T=*",
    "H |     |     |     | H",
    "T-T-T-T-T-T-T-T-T-T-T-T",
    "H | | | | | | | | | | H",
    "*=T=T=T=T=T=T=T=T=T=T=*",
  ]
  expect repeated(short, 1) == gate_of(short)
  expect shape(repeated(short, 3)) == shape(gate_of(full))
}

test "a section runs between two uprights that are alike" {
  expect section_refusal(["*=T=T=*", "H | | H", "   []"])
    == "line 3, column 4: a bracket has to line up with an upright"
  expect section_refusal(["*=T=T=*", "H | | H", "  [   ]"])
    == "line 3, column 7: the uprights at [ and ] have to be drawn alike, junctions included"
}

test "rails that run into and out of the section join up between its copies" {
  short: List<Str> = [
    "*=T=T=T=*",
    "H | H | H",
    "T=+=T=+=T",
    "H | H | H",
    "  [   ]",
  ]
  full: List<Str> = [
    "*=T=T=T=T=T=T=T=*",
    "H | H | H | H | H",
    "T=+=T=+=T=+=T=+=T",
    "H | H | H | H | H",
  ]
  expect shape(repeated(short, 3)) == shape(gate_of(full))
}

test "a rail can't run partway into the section with none to join it" {
  rows: List<Str> = [
    "*=T=T=T=*",
    "H | | | H",
    "H   |   H",
    "T---T   H",
    "  [   ]",
  ]
  expect section_refusal(rows)
    == "line 4, column 1: the rail that starts here is only partly in the section"
}

test "a scroll can't reach partway into the section" {
  rows: List<Str> = [
    "*=====T=====*",
    "H  S  |     H",
    "H     |     H",
    "H |   |   | H",
    "*=T===T===T=*",
    "  [       ]",
  ]
  expect section_refusal(rows)
    == "line 2, column 1: the scroll that starts here is only partly in the section"
}
