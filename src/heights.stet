// Gives each row of the drawing its height.
import ./gate { Gate }
import ./problem { Problem }
import ./shop { Millimeters, Shop }
import ./sketch { Pin, Sketch }
import ./soundness { is_sound }
import ./spacing { Span, are_apart, neighbors_are_enough, spread }

// `spans` lists the rows from the bottom up.
pub type Heights { bottom_row: Int, spans: List<Span> }
  // The rows are in the order that they're drawn, and don't touch.
  claim are_apart(@spans)

pub spec fn Heights.has(self, row: Int) -> Bool { 0 <= @bottom_row - row < @spans.size }

// This is `at`, for claims.
pub spec fn Heights.span(self, row: Int) -> Span {
  if @has(row) { @spans[@bottom_row - row] } else { Span { start: 0, end: 0 } }
}

// Says that each row of an upright has a height, and that each rail's row is as thick as its stock.
pub spec fn Heights.suit(self, gate: Gate, shop: Shop) -> Bool {
  (every column in gate.columns {
    every upright in column.uprights { @has(upright.top) and @has(upright.bottom) }
  })
    and every rail in gate.rails {
      @has(rail.row)
        and @span(rail.row).end - @span(rail.row).start
          == if rail.stock is :tube { shop.tube } else { shop.bar }
    }
}

// Says that the lowest row is at 0 and the highest at `height`.
pub spec fn Heights.fill(self, height: Int) -> Bool {
  @spans.size > 0 and @spans[0].start == 0 and @spans[@spans.size - 1].end == height
}

spec fn is_pinned(span: Span, pin: Pin, height: Int) -> Bool {
  match pin {
    :up(distance) => span.start == distance
    :down(distance) => span.end == height - distance
  }
}

// Says that each row with a note such as "150 up" is where that says.
pub spec fn Heights.keep_pins(self, sketch: Sketch, height: Int) -> Bool {
  every row, drawn in sketch.rows {
    if drawn.pin is some(pin) { @has(row) and is_pinned(@span(row), pin, height) }
  }
}

// The underside and the top of the row's rails, above the gate's lowest point. In a row with no
// rail, they're the same.
pub fn Heights.at(self, row: Int) -> Span { @spans[@bottom_row - row] }

// Says that the gate goes on both above and below each scroll's row.
pub spec fn Heights.surround_scrolls(self, gate: Gate, height: Int) -> Bool {
  every scroll in gate.scrolls {
    0 < @span(scroll.row).start and @span(scroll.row).end < height
  }
}

// A scroll is centered on its row, so in the top or bottom one it would stick out of the gate.
pub fn Heights.check_scrolls(self, gate: Gate, height: Millimeters) {
  claim if succeeds { @surround_scrolls(gate, height) }

  for scroll in gate.scrolls {
    row = @at(scroll.row)
    if row.start <= 0 or row.end >= height {
      fail gate.place(scroll.row, scroll.reach.from)
        .problem("the scroll that starts here has no room in the gate's top or bottom row")
    }
  }
}

// A row whose height is known. `index` counts from the bottom row.
data Anchor { index: Int, span: Span }

spec fn is_as_thick(anchor: Anchor, thicknesses: [Int]) -> Bool {
  thicknesses.get(anchor.index) is some(thickness)
    and anchor.span.end - anchor.span.start == thickness
}

// The top and bottom rows and the pinned ones are fixed, and the rest are spaced evenly between.
pub fn fit_heights(sketch: Sketch, gate: Gate, height: Millimeters) -> Heights {
  proved require is_sound(gate)
  claim if succeeds { result.suit(gate, sketch.shop) }
  claim if succeeds { result.fill(height) and result.keep_pins(sketch, height) }

  uprights = gate.columns.flat_map(column => column.uprights)
  top_row = uprights.map(upright => upright.top).min() else panic("a gate has uprights")
  bottom_row = uprights.map(upright => upright.bottom).max() else panic("a gate has uprights")
  prove every column in gate.columns {
    every upright in column.uprights {
      uprights.has(upright) and top_row <= upright.top and upright.bottom <= bottom_row
    }
  }

  var thicknesses = List.filled(bottom_row - top_row + 1, 0)
  for at, rail in gate.rails {
    invariant thicknesses.size == bottom_row - top_row + 1
      and every thickness in thicknesses { thickness >= 0 }
    invariant every done in gate.rails[..at] {
      top_row <= done.row <= bottom_row
        and thicknesses[bottom_row - done.row] == sketch.shop.width(done.stock)
    }

    thicknesses[bottom_row - rail.row] = sketch.shop.width(rail.stock)
  }

  var anchors: List<Anchor> = [Anchor { index: 0, span: Span { start: 0, end: thicknesses[0] } }]
  for row, drawn in reverse sketch.rows {
    invariant every anchor in anchors { is_as_thick(anchor, thicknesses) }
    invariant every done in row..sketch.rows.size {
      if sketch.rows[done].pin is some(noted) {
        any anchor in anchors {
          anchor.index == bottom_row - done and is_pinned(anchor.span, noted, height)
        }
      }
    }

    pin = drawn.pin else continue
    if not (top_row < row < bottom_row) {
      fail sketch.place(row, drawn.cells.size)
        .problem("only the rows between the gate's top and bottom can be given a height")
    }

    index = bottom_row - row
    span = match pin {
      :up(distance) => Span { start: distance, end: distance + thicknesses[index] }
      :down(distance) => Span {
        start: height - distance - thicknesses[index],
        end: height - distance,
      }
    }

    anchors.push(Anchor { index, span })
  }

  top = thicknesses.size - 1
  anchors.push(Anchor { index: top, span: Span { start: height - thicknesses[top], end: height } })

  var spans: List<Span> = [anchors[0].span]
  for at in 1..anchors.size {
    invariant spans.size == anchors[at - 1].index + 1 and spans.size <= thicknesses.size
    invariant every anchor in anchors[..at] { spans.get(anchor.index) == anchor.span }
    invariant every i, span in spans { span.end - span.start == thicknesses[i] }

    (lower, upper) = (anchors[at - 1], anchors[at])
    room = Span { start: lower.span.start, end: upper.span.end }
    placed = spread(thicknesses[lower.index..upper.index + 1], room) else {
      first_line = sketch.place(bottom_row - upper.index, 0).line
      last_line = sketch.place(bottom_row - lower.index, 0).line
      fail Problem {
        message: "at a height of {height} mm, there's no room for lines {first_line} to {last_line}",
      }
    }

    spans.extend(placed[1..])
  }

  proof neighbors_are_enough(spans)
  Heights { bottom_row, spans }
}
