import ./pair { plan_pair }
import ./plan { Opening }
import ./problem { Problem }
import ./samples { growing_gap, round_shop, sketch_of, two_bars }

// Returns each leaf's width and copies, when the two have to add up to `room`.
fn leaves(
  rows: [Str],
  max_gap: Int,
  room: Int,
  target_left: Int,
  choice: CopyChoice = :fewest,
) -> List<(Int, Int)> {
  drawn = sketch_of(rows, round_shop(max_gap))
  pair = plan_pair(drawn, Opening { width: room, height: 1000 }, target_left, choice)
  [pair.left, pair.right].map(leaf => (Int(leaf.opening.width), leaf.fit.copies))
}

test "half a millimeter of air goes to the left leaf" {
  expect leaves(two_bars, 100, 421, 1) == [(211, 1), (210, 1)]
}

test "each leaf has a copy, however narrow or wide the left one is asked to be" {
  expect leaves(two_bars, 100, 1050, 1) == [(360, 1), (690, 4)]
  expect leaves(two_bars, 100, 1050, 1049) == [(690, 4), (360, 1)]
}

test "of two splits that are as near, the narrower left leaf is taken" {
  expect leaves(two_bars, 100, 1050, 525) == [(470, 2), (580, 3)]
  expect leaves(two_bars, 100, 1050, 526) == [(580, 3), (470, 2)]
}

test "the last total that the opening can hold is tried" {
  expect leaves(two_bars, 1, 148, 74) == [(74, 2), (74, 2)]
  expect leaves(two_bars, 1, 147, 74) fails Problem {
    message: "no number of repeats brings the gap to the right of this upright within 1 mm",
    ..,
  }
}

test "a leaf with one copy has no gap from one copy to the next" {
  // That gap would take four bays, and the others take three.
  rows: List<Str> = [
    "*=====T=====*",
    "H     |     H",
    "H | | | | | H",
    "*=T=T=T=T=T=*",
    "  [       ]",
  ]
  expect leaves(rows, 170, 780, 390) == [(390, 1), (390, 1)]
}

test "a gap across the whole section is judged with all of its copies" {
  // It's 190 with two copies in each leaf. With fewer, the gaps above the outer short bars are
  // wider.
  expect leaves(growing_gap, 190, 1260, 630) == [(630, 2), (630, 2)]
  expect leaves(growing_gap, 189, 1260, 630) fails Problem { .. }
}

test "the total whose average is nearest a gap is split as usual, and a tie takes the smaller" {
  // A total of four gives gaps of 80, and five gives 70.
  expect leaves(two_bars, 100, 780, 300, :nearest(75)) == [(300, 1), (480, 3)]
  expect leaves(two_bars, 100, 780, 300, :nearest(74)) == [(270, 1), (510, 4)]
}

test "a total that would break the limit is passed over" {
  expect leaves(two_bars, 80, 780, 300, :nearest(each(80, 1_000_000))) == [(300, 1), (480, 3)]
  expect leaves(two_bars, 79, 780, 300, :nearest(each(80, 1_000_000))) == [(270, 1), (510, 4)]
}

test "each leaf has a copy and each gap a millimeter, whatever gap is asked for" {
  expect leaves(two_bars, 200, 780, 390, :nearest(1_000_000)) == [(390, 1), (390, 1)]
  expect leaves(two_bars, 100, 148, 74, :nearest(1)) == [(74, 2), (74, 2)]
  expect leaves(two_bars, 100, 147, 74, :nearest(1)) == [(80, 2), (67, 1)]
}
