// Gives each row of the drawing its height.
import ./gate { Gate }
import ./problem { Problem }
import ./shop { Millimeters }
import ./sketch { Sketch }
import ./spacing { Span, spread }

// `spans` lists the rows from the bottom up.
pub type Heights { bottom_row: Int, spans: List<Span> }

// The underside and the top of the row's rails, above the gate's lowest point. In a row with no
// rail, they're the same.
pub fn Heights.at(self, row: Int) -> Span { @spans[@bottom_row - row] }

// A row whose height is known. `index` counts from the bottom row.
data Anchor { index: Int, span: Span }

// The top and bottom rows and the pinned ones are fixed, and the rest are spaced evenly between.
pub fn fit_heights(sketch: Sketch, gate: Gate, height: Millimeters) -> Heights {
  uprights = gate.columns.flat_map(column => column.uprights)
  top_row = uprights.map(upright => upright.top).min() else panic("a gate has uprights")
  bottom_row = uprights.map(upright => upright.bottom).max() else panic("a gate has uprights")
  var thicknesses = List.filled(bottom_row - top_row + 1, 0)
  for rail in gate.rails {
    thicknesses[bottom_row - rail.row] = sketch.shop.width(rail.stock)
  }

  var anchors: List<Anchor> = [Anchor { index: 0, span: Span { start: 0, end: thicknesses[0] } }]
  for row, drawn in reverse sketch.rows {
    pin = drawn.pin else continue
    if not (top_row < row < bottom_row) {
      fail sketch.place(row, drawn.cells.size)
        .problem("only the rows between the gate's top and bottom can be given a height")
    }

    index = bottom_row - row
    span = match pin {
      :up(distance) => Span { start: distance, end: distance + thicknesses[index] }
      :down(distance) => Span {
        start: height - distance - thicknesses[index],
        end: height - distance,
      }
    }

    anchors.push(Anchor { index, span })
  }

  top = thicknesses.size - 1
  anchors.push(Anchor { index: top, span: Span { start: height - thicknesses[top], end: height } })

  var spans: List<Span> = [anchors[0].span]
  for at in 1..anchors.size {
    (lower, upper) = (anchors[at - 1], anchors[at])
    room = Span { start: lower.span.start, end: upper.span.end }
    placed = spread(thicknesses[lower.index..upper.index + 1], room) else {
      first_line = sketch.place(bottom_row - upper.index, 0).line
      last_line = sketch.place(bottom_row - lower.index, 0).line
      fail Problem {
        message: "at a height of {height} mm, there's no room for lines {first_line} to {last_line}",
      }
    }

    spans.extend(placed[1..])
  }

  Heights { bottom_row, spans }
}
