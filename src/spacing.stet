// Spaces strips of metal evenly, in whole millimeters.

// Where a strip begins and ends.
pub data Span { start: Int, end: Int }

pub fn Span.size(self) -> Int { @end - @start }

// How much of `air` comes before strip number `index`, to the nearest millimeter. Rounding each
// position, and not each gap, keeps the errors from adding up, and scatters the odd millimeters.
pub fn air_before(index: Int, air: Int, gaps: Int) -> Int {
  require gaps > 0

  (2 * air * index + gaps).floor_div(2 * gaps)
}

pub spec fn gap_after(spans: [Span], index: Int) -> Int {
  spans[index + 1].start - spans[index].end
}

// Says that the strips are in order, and that no two of them touch.
pub spec fn are_apart(spans: [Span]) -> Bool {
  every later, span in spans {
    span.start <= span.end and every earlier in 0..later { spans[earlier].end < span.start }
  }
}

pub proof fn neighbors_are_enough(spans: [Span]) {
  require every span in spans { span.start <= span.end }
  require every i in 0..spans.size - 1 { gap_after(spans, i) >= 1 }
  claim are_apart(spans)

  if spans.size > 1 { neighbors_are_enough(spans[..spans.size - 1]) }
}

// Says that the clear space from one strip to a later one is less than a millimeter over its share.
pub spec fn is_near_share(spans: [Span], widths: [Int], room: Span, left: Int, right: Int) -> Bool {
  0 <= left < right < spans.size
    and spans.size == widths.size
    and (spans[right].start - spans[left].end - widths[left + 1..right].sum() - 1)
        * (widths.size - 1)
      < (right - left) * (room.end - room.start - widths.sum())
}

// Puts the first strip at the start of `room`, the last at its end, and the rest evenly between.
// Returns none if that leaves less than a millimeter for each gap.
pub fn spread(widths: [Int], room: Span) -> List<Span>? {
  require widths.size >= 2
  claim (result is none) == (widths.sum() + widths.size - 1 > room.end - room.start)
  claim if result is some(spans) {
    spans.size == widths.size
      and spans[0].start == room.start
      and spans[spans.size - 1].end == room.end
      and every i in 0..spans.size { spans[i].end - spans[i].start == widths[i] }
  }

  // No strips touch, and each gap is less than a millimeter from the average.
  claim if result is some(spans) {
    every i in 0..spans.size - 1 {
      gap_after(spans, i) >= 1
        and (gap_after(spans, i) * (widths.size - 1) - (room.end - room.start - widths.sum())).abs()
          < widths.size - 1
    }
  }

  // Nor do the odd millimeters add up over several gaps.
  claim if result is some(spans) {
    every left: Int, right: Int {
      if 0 <= left < right < spans.size { is_near_share(spans, widths, room, left, right) }
    }
  }

  gaps = widths.size - 1
  air = room.size() - widths.sum()
  if air < gaps { return none }
  var spans = List<Span>(), metal = 0
  for index, width in widths {
    invariant metal == widths[..index].sum() and spans.size == index
    invariant every i in 0..index {
      spans[i].start == room.start + widths[..i].sum() + air_before(i, air, gaps)
        and spans[i].end == spans[i].start + widths[i]
    }

    start = room.start + metal + air_before(index, air, gaps)
    spans.push(Span { start, end: start + width })
    metal += width
  }

  spans
}
