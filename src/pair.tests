import ./samples { no_section, pair_of, plan_of, refusal, two_bars }

fn pair_refusal(rows: [Str], width: Int) -> Text {
  refusal(() => { _ = pair_of(rows, width) })
}

test "each of two equal leaves is a single gate, and an odd millimeter goes to the meeting" {
  (width, meeting) = each((1990, 10), (1991, 11))
  pair = pair_of(two_bars, width)
  single = plan_of(two_bars, 1000, 1000)
  expect pair.left.fit == single.fit and pair.right.fit == single.fit
  expect pair.meeting == meeting
}

test "an opening that's too narrow is refused with what both leaves need" {
  expect pair_refusal(two_bars, 292) == "accepted"
  expect pair_refusal(two_bars, each(291, 69, 1))
    == "the gate needs an opening of at least 292 mm, as a pair"
}

test "what refuses a leaf is named before the meeting" {
  // The latch stile is short, so the meeting is too wide in all of these.
  rows: List<Str> = ["*=*", "H/H", "T=T=*", "H   H", "*===*"]
  expect pair_refusal(rows, 430).contains("meeting")
  expect pair_refusal(rows, 700).contains("the gap to the right of this upright")
  expect pair_refusal(rows, 400).ends_with("has a panel of only 23 by 440 mm")
}

test "equal leaves match a gap as a single gate does, and keep their width" {
  (target_gap, copies) = each((82, 7), (80, 8), (110, 6))
  pair = pair_of(two_bars, 1991, choice: :nearest(target_gap))
  expect [pair.left, pair.right].all(
    leaf => leaf.fit.copies == copies and leaf.opening.width == 1000
  )
  expect pair.meeting == 11
}

test "a pair needs a section to match a gap" {
  width = each(800, 1)  // It's named before an opening that's too narrow.
  expect refusal(() => { _ = pair_of(no_section, width, choice: :nearest(80)) })
    == "matching a gap needs a marked section to repeat"
}
