import ./plan { Opening, plan_gate }
import ./samples { braced_bay, growing_gap, open_top, refusal, round_shop, sketch_of, two_bars }

// Returns the copies that a gate of this width gets.
fn copies_for(rows: [Str], max_gap: Int, width: Millimeters, target_gap: Millimeters) -> Int {
  drawn = sketch_of(rows, round_shop(max_gap))
  plan_gate(drawn, Opening { width, height: 1000 }, :nearest(target_gap)).fit.copies
}

fn refusal_for(rows: [Str], max_gap: Int, width: Millimeters, target_gap: Millimeters) -> Text {
  refusal(() => { _ = copies_for(rows, max_gap, width, target_gap) })
}

test "the nearest average is taken, whether it's wider or narrower, and on a tie the fewer" {
  // Two copies give gaps of 110, three give 86 and four give 70.
  expect [99, 98, 97, 86, 79, 78, 77].map(target_gap => copies_for(two_bars, 200, 510, target_gap))
    == [2, 2, 3, 3, 3, 3, 4]
}

test "the averages aren't rounded" {
  // They're 85.8 and 69.83, which would tie as 86 and 70. Then they're 86.2 and 70.17.
  expect copies_for(two_bars, 200, 509, 78) == 3
  expect copies_for(two_bars, 200, 511, 78) == 4
}

test "the section is used at least once, and each gap has a millimeter" {
  expect copies_for(two_bars, 200, 510, 1_000_000) == 1
  expect copies_for(two_bars, 200, 96, 1) == 4
  expect copies_for(two_bars, 200, 95, 1) == 3
  expect refusal_for(two_bars, 200, 62, 1) == "the gate needs an opening of at least 63 mm"
}

test "a number of copies that would break the limit is passed over" {
  target_gap = each(99, 110, 1_000_000)
  expect copies_for(two_bars, 110, 510, target_gap) == 2
  expect copies_for(two_bars, 109, 510, target_gap) == 3
}

test "short bars count toward the average, and the limit holds above them" {
  // Three copies give 50, and 110 above a short bar. Four give 38 and 86.
  rows: List<Str> = [
    "*=T===T=*",
    "H |   | H",
    "H | | | H",
    "*=T=T=T=*",
    "  [   ]",
  ]
  expect copies_for(rows, 110, 510, 50) == 3
  expect copies_for(rows, 109, 510, 50) == 4
}

test "one copy can keep the limit where two don't" {
  // The averages are 30, 22.7 and 17.7. The gap from one copy to the next takes four bays, so the
  // widest are 110, 121 and 101.
  rows: List<Str> = [
    "*=T=T=T=T=T=T=T=T=T=T=T=T=====T=====*",
    "H | | | | | | | | | | | |     |     H",
    "H | | | | | | | | | | | | | | | | | H",
    "*=T=T=T=T=T=T=T=T=T=T=T=T=T=T=T=T=T=*",
    "                          [       ]",
  ]
  expect copies_for(rows, 121, 750, each(23, 24)) == 2
  expect copies_for(rows, 120, 750, 24) == 1
  expect copies_for(rows, 120, 750, 23) == 3
}

test "a gap across the whole section can stop more copies" {
  // It's 190 with two copies, and widens with each one after that.
  expect copies_for(growing_gap, 190, 630, each(1, 1000)) == 2
}

test "if no number of copies keeps the limit, the gap is named" {
  expect refusal_for(open_top, 100, 1000, 50)
    == "line 1, column 1: no number of repeats brings the gap to the right of this upright within 100 mm"
}

test "the nearest number of copies is refused if it leaves a brace no room" {
  // Eleven copies give 26.5, and twelve give 23.9.
  expect refusal_for(braced_bay, 100, 505, 26) == "accepted"
  expect refusal_for(braced_bay, 100, 505, 25).ends_with("has a panel of only 24 by 960 mm")
}

test "a missing section is named after a mistake in the drawing, and before one in the sizes" {
  expect refusal_for(["*=T=*", "H | H", "*=T=*"], 100, each(200, 1), 50)
    == "matching a gap needs a marked section to repeat"
  expect refusal_for(["*=T=*", "H | H  2000 up", "*=T=*"], 100, 200, 50).contains("section")
  expect refusal_for(["*=T=*", "H | H", "*===*"], 100, 200, 50).starts_with("line ")
}
