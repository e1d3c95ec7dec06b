import ./plan { Opening, plan_gate }
import ./samples { no_section, open_top, plan_of, refusal, shop_lines, sketch_of, two_bars }

fn fit_of(rows: [Str], opening: Millimeters) -> Fit { plan_of(rows, opening, 1000).fit }

fn fit_refusal(rows: [Str], opening: Millimeters) -> Text {
  refusal(() => { _ = fit_of(rows, opening) })
}

test "the gate reaches from the hinge clearance to the latch clearance" {
  expect fit_of(no_section, 448).spans.map(span => (span.start, span.end))
    == [(30, 70), (170, 184), (284, 298), (398, 438)]
}

test "one millimeter over the limit is refused" {
  expect fit_refusal(no_section, 449)
    == "line 1, column 1: the gap to the right of this upright would be 101 mm, and max-gap is 100"
}

test "the limit applies above a short bar" {
  rows: List<Str> = [
    "*===*",
    "H   H",
    "H | H",
    "*=T=*",
  ]
  expect fit_refusal(rows, 220) == "accepted"
  expect fit_refusal(rows, 221).ends_with("would be 101 mm, and max-gap is 100")
}

test "the limit applies between pickets of tube, above the rails and below them" {
  rows: List<Str> = [
    "H   H   H",
    "H H H H H",
    "T=T=T=T=T",
  ]
  drawn = each(rows, rows.reversed())
  expect fit_refusal(drawn, 360) == "accepted"
  expect fit_refusal(drawn, 361).ends_with("would be 101 mm, and max-gap is 100")
}

test "an opening that the metal alone would fill is refused" {
  expect fit_refusal(no_section, 151) == "accepted"
  expect fit_refusal(no_section, each(150, 1)) == "the gate needs an opening of at least 151 mm"
}

test "the section is repeated as few times as keeps the limit" {
  expect fit_of(two_bars, 448).copies == 1
  expect fit_of(two_bars, each(449, 562)).copies == 2
  expect fit_of(two_bars, 563).copies == 3
  expect fit_of(two_bars, 1_000_000).copies == 8769
}

test "short bars don't count toward closing the gaps above them" {
  rows: List<Str> = [
    "*=T===T=*",
    "H |   | H",
    "H | | | H",
    "*=T=T=T=*",
    "  [   ]",
  ]
  fitted = fit_of(rows, 1000)
  expect fitted.copies == 7
  expect gaps_of(fitted.gate).map(gap => fitted.width_of(gap)).max() == 98
}

test "a gap that repeating can't close is refused" {
  expect fit_refusal(open_top, each(1000, 1_000_000))
    == "line 1, column 1: no number of repeats brings the gap to the right of this upright within 100 mm"
}

// Fits a drawing in thin metal, which takes the most copies, to the widest opening.
fn widest_refusal(rows: [Str], max_gap: Int) -> Text {
  drawn = sketch_of(rows, shop_lines(tube: 2, bar: 1, max_gap: max_gap, hinge: 0, latch: 0))
  refusal(() => {
    _ = plan_gate(drawn, Opening { width: 1_000_000, height: 1000 })
  })
}

test "a gap that can't be closed is refused promptly, even if it's only just over the limit" {
  expect widest_refusal(open_top, 999_990)
    == "line 1, column 1: no number of repeats brings the gap to the right of this upright within 999990 mm"
}

type Few = Int where 0 <= it <= 3

// Only the stiles reach the top rail, so the gap under it is 999,996 mm however the rest is drawn.
test "any gate with a gap across its section is answered promptly" (
  before: Few,
  inside: Few,
  after: Few,
  excess: i16,
) {
  bars = before + inside + after + 2
  rows: List<Text> = [
    "*={"==".repeat(bars)}*",
    "H {"  ".repeat(bars)}H",
    "H {"| ".repeat(bars)}H",
    "*={"T=".repeat(bars)}*",
    "  {"  ".repeat(before)}[ {"  ".repeat(inside)}]",
  ]
  answer = widest_refusal(rows.map(row => row[..]), min(999_996 - Int(excess), 1_000_000))
  if excess > 0 {
    expect answer.starts_with("line 1, column 1: no number of repeats")
  } else {
    expect answer == "accepted"
  }
}

test "copies that nothing holds are refused" {
  rows: List<Str> = [
    "*=====T=====*",
    "H     |     H",
    "H H | | | H H",
    "T-T-T | T-T-T",
    "H H | | | H H",
    "  [       ]",
  ]
  expect fit_refusal(rows, 330) == "accepted"
  expect fit_refusal(rows, 1000)
    == "line 3, column 9: this upright isn't joined to the rest of the gate"
}

test "a number of copies that's given is used as it is, and judged" {
  marked = sketch_of(two_bars)
  opening = Opening { width: 563, height: 1000 }
  expect plan_gate(marked, opening, :exactly(5)).fit.spans.size == 8
  expect refusal(() => { _ = plan_gate(marked, opening, :exactly(2)) })
    == "line 1, column 1: the gap to the right of this upright would be 101 mm, and max-gap is 100"
}
