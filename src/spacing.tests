fn starts(widths: [Int], start: Int, end: Int) -> List<Int>? {
  spread(widths, Span { start, end }).map(spans => spans.map(span => span.start))
}

test "strips of different widths get equal gaps" {
  expect starts([40, 14, 14, 40], 30, 438) == [30, 170, 284, 398]
}

test "the odd millimeters are scattered, the same from either side" {
  // The gaps are 10, 11, 10, 11 and 10.
  expect starts([1, 1, 1, 1, 1, 1], 0, 58) == [0, 11, 23, 34, 46, 57]
}

test "a gap is at least a millimeter" {
  expect starts([5, 5, 5], 0, 17) == [0, 6, 12]
  expect starts([5, 5, 5], 0, each(16, 0, -3)) is none
}
