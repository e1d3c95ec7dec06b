import ./samples { gate_of, refusal, sketch_of }

const two_bars: List<Str> = [
  "*=T=T=*",
  "H | | H",
  "*=T=T=*",
]

fn fit_of(rows: [Str], opening: Millimeters) -> Fit {
  fit(gate_of(rows), sketch_of(rows).shop, opening)
}

fn fit_refusal(rows: [Str], opening: Millimeters) -> Text {
  refusal(() => { _ = fit_of(rows, opening) })
}

test "the gate reaches from the hinge clearance to the latch clearance" {
  expect fit_of(two_bars, 448).edges.map(span => (span.start, span.end))
    == [(30, 70), (170, 184), (284, 298), (398, 438)]
}

test "one millimeter over the limit is refused" {
  expect fit_refusal(two_bars, 449)
    == "line 1, column 1: the gap to the right of this upright would be 101 mm, and max-gap is 100"
}

test "the limit applies above a short bar" {
  rows: List<Str> = [
    "*===*",
    "H   H",
    "H | H",
    "*=T=*",
  ]
  expect fit_refusal(rows, 220) == "accepted"
  expect fit_refusal(rows, 221).ends_with("would be 101 mm, and max-gap is 100")
}

test "an opening that the metal alone would fill is refused" {
  expect fit_refusal(two_bars, 151) == "accepted"
  expect fit_refusal(two_bars, each(150, 1)) == "the gate needs an opening of at least 151 mm"
}
