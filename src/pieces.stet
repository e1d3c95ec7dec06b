// Works out how long each piece is cut, what's done to its ends and where it's drilled.
import ./gate { Brace, Rail, Scroll, Upright }
import ./junction { Junction }
import ./plan { Plan }
import ./shop { ScrollShape, Stock }
import ./sketch { Slope }
import ./spacing { Span }

// An angle in tenths of a degree, from a square cut.
pub type Angle = Int

// A point has two cuts that meet on the center line, so that it sits in a corner.
pub type End = square | mitre(Angle) | point(at_rail: Angle, at_upright: Angle)

pub type Kind =
  | upright(Stock)
  | rail(Stock)
  | scroll(ScrollShape, width: Int)
  | brace(Slope, size: Int)

// All that's done to a piece before it goes into the gate, so pieces with the same Cut are
// interchangeable.
pub data Cut {
  kind: Kind,
  length: Int,                        // to the long points
  ends: (End, End),                   // the left or bottom one first
  has_parallel_mitres: Bool = false,  // and not leaning toward each other, as in a picture frame
  has_finial: Bool = false,
  holes: List<HalfMillimeters> = [],  // to each center, from the first end
}

// The middle of a bar whose width is odd falls on a half.
pub type HalfMillimeters = Int

// `across` and `up` go from the gate's bottom corner on the hinge side to the piece's. A scroll's
// height isn't known, so its `up` goes to its middle.
pub data Piece { cut: Cut, across: Int, up: Int }

// The angle of a cut that moves `along` a piece as it goes `across` it.
fn angle_of(along: Int, across: Int) -> Angle {
  tenths = F64(along).atan2(F64(across)).to_degrees() * 10.0
  tenths.round().to_int() else panic("an angle is finite")
}

// A place where a piece crosses a row or a column, whose metal takes up `span` of the piece's line.
data Crossing { span: Span, meeting: Meeting }

// What happens to a piece at a crossing. A mitre falls if it slopes down to the right.
type Meeting = untouched | drilled | stopped | mitred(falls: Bool)

fn mitre_at(junction: Junction) -> Meeting {
  :mitred(falls: (junction.arms.down is none) == (junction.arms.right is none))
}

fn upright_meeting(junction: Junction?) -> Meeting {
  met = junction else return :untouched
  match met.joint {
    :upright_through | :rail_stops => :untouched
    :rail_through => :drilled
    :upright_stops => :stopped
    :mitre => mitre_at(met)
  }
}

fn rail_meeting(junction: Junction?) -> Meeting {
  met = junction else return :untouched
  match met.joint {
    :rail_through | :upright_stops => :untouched
    :upright_through => :drilled
    :rail_stops => :stopped
    :mitre => mitre_at(met)
  }
}

// A piece that stops against another ends at its near face, and so loses its thickness. Any other
// reaches the far face.
fn extent(first: Crossing, last: Crossing) -> Span {
  Span {
    start: if first.meeting is :stopped { first.span.end } else { first.span.start },
    end: if last.meeting is :stopped { last.span.start } else { last.span.end },
  }
}

// A mitre runs from the outer corner to the inner one, so it's 45 degrees only between equal
// widths.
fn end_at(crossing: Crossing, width: Int) -> End {
  if crossing.meeting is :mitred(_) {
    :mitre(angle_of(crossing.span.size(), width))
  } else {
    :square
  }
}

// Returns the cut for a piece that has these crossings in order, and where the piece starts.
fn cut_along(crossings: [Crossing], kind: Kind, width: Int) -> (Cut, Int) {
  (first, last) = (crossings[0], crossings[crossings.size - 1])
  span = extent(first, last)
  holes = crossings.filter(crossing => crossing.meeting is :drilled)
  cut = Cut {
    kind,
    length: span.size(),
    ends: (end_at(first, width), end_at(last, width)),
    has_parallel_mitres: first.meeting is :mitred(_) and first.meeting == last.meeting,
    holes: holes.map(hole => hole.span.start + hole.span.end - 2 * span.start),
  }

  (cut, span.start)
}

fn upright_piece(plan: Plan, index: Int, upright: Upright) -> Piece {
  column = plan.fit.gate.columns[index]
  var crossings = List<Crossing>()
  for row in reverse upright.top..upright.bottom + 1 {
    crossings.push(Crossing {
      span: plan.heights.at(row),
      meeting: upright_meeting(column.junctions[row]),
    })
  }

  (cut, up) = cut_along(crossings, :upright(column.stock), plan.shop.width(column.stock))
  Piece {
    cut: Cut { ..cut, has_finial: upright.has_finial },
    across: plan.column_span(index).start,
    up,
  }
}

fn rail_piece(plan: Plan, rail: Rail) -> Piece {
  var crossings = List<Crossing>()
  for index in rail.reach.from..=rail.reach.to {
    junction = plan.fit.gate.columns[index].junctions[rail.row]
    crossings.push(Crossing { span: plan.column_span(index), meeting: rail_meeting(junction) })
  }

  (cut, across) = cut_along(crossings, :rail(rail.stock), plan.shop.width(rail.stock))
  Piece { cut, across, up: plan.heights.at(rail.row).start }
}

fn scroll_piece(plan: Plan, scroll: Scroll) -> Piece {
  gap = plan.between(scroll.reach)
  row = plan.heights.at(scroll.row)
  cut = Cut {
    kind: :scroll(scroll.shape, width: gap.size()),
    length: (gap.size() * scroll.percent).ceil_div(100),
    ends: (:square, :square),
  }

  Piece { cut, across: gap.start, up: (row.start + row.end) / 2 }
}

// The length is rounded down, since a brace that's too long would push the frame out of square.
fn diagonal(width: Int, height: Int) -> Int {
  claim result * result <= width * width + height * height < (result + 1) * (result + 1)

  (width * width + height * height).isqrt()
}

fn brace_piece(plan: Plan, brace: Brace) -> Piece {
  panel = plan.panel(brace)
  (width, height) = (panel.across.size(), panel.up.size())
  at_rail = angle_of(width, height)
  point = End.point(at_rail: at_rail, at_upright: 900 - at_rail)
  cut = Cut {
    kind: :brace(brace.slope, size: brace.size),
    length: diagonal(width, height),
    ends: (point, point),
  }

  Piece { cut, across: panel.across.start, up: panel.up.start }
}

pub fn pieces_of(plan: Plan) -> List<Piece> {
  var pieces = plan.fit.gate.rails.map(rail => rail_piece(plan, rail))
  for index, column in plan.fit.gate.columns {
    for upright in column.uprights { pieces.push(upright_piece(plan, index, upright)) }
  }

  for brace in plan.fit.gate.braces { pieces.push(brace_piece(plan, brace)) }
  for scroll in plan.fit.gate.scrolls { pieces.push(scroll_piece(plan, scroll)) }
  pieces
}
