// Works out how long each piece is cut, what's done to its ends and where it's drilled.
import ./fit_up {
  every_joint_is_made, gaps_are_narrow, has_no_clash, has_no_wide_gap, makes_every_joint,
  nothing_clashes, stays_inside,
}
import ./gate { Brace, Rail, Scroll, Upright }
import ./junction { Joint, Junction }
import ./listing {
  Bounds, column_bounds, joint_at, row_bounds, is_piece_for_brace, is_piece_for_rail,
  is_mirror_image, is_piece_for_scroll, is_piece_for_upright, lists_each_piece, uprights_in,
}
import ./plan { Plan }
import ./shop { ScrollShape, Stock }
import ./sketch { Slope }
import ./spacing { Span }

// An angle in tenths of a degree, from a square cut.
pub type Angle = Int

// A point has two cuts that meet on the center line, so that it sits in a corner.
pub type End = square | mitre(Angle) | point(at_rail: Angle, at_upright: Angle)

// The side of the thin bars that a brace lies on, as it's seen from the road.
pub type Face = front | behind

pub type Kind =
  | upright(Stock)
  | rail(Stock)
  | scroll(ScrollShape, width: Int)
  | brace(Slope, Face, size: Int)

// All that's done to a piece before it goes into the gate, so pieces with the same Cut are
// interchangeable.
pub data Cut {
  kind: Kind,
  length: Int,                        // to the long points
  ends: (End, End),                   // the one on the hinge side, or the bottom one, first
  has_parallel_mitres: Bool = false,  // and not leaning toward each other, as in a picture frame
  has_finial: Bool = false,
  holes: List<HalfMillimeters> = [],  // to each center, from the first end
}

// The middle of a bar whose width is odd falls on a half.
pub type HalfMillimeters = Int

// `across` and `up` go from the gate's bottom corner on the hinge side to the piece's. A scroll's
// height isn't known, so its `up` goes to its middle.
pub data Piece { cut: Cut, across: Int, up: Int }

// The angle of a cut that moves `along` a piece as it goes `across` it.
fn angle_of(along: Int, across: Int) -> Angle {
  tenths = F64(along).atan2(F64(across)).to_degrees() * 10.0
  tenths.round().to_int() else panic("an angle is finite")
}

// A row or a column that a piece reaches, whose metal takes up `span` of the piece's line.
data Station { span: Span, treatment: Treatment }

// What's done to a piece at a station. A mitre falls if it slopes down to the right.
type Treatment = untouched | drilled | stopped | mitred(falls: Bool)

// Says that a station is at these bounds, and is for a piece that `stops` stops and `drills`
// drills.
spec fn is_station(
  station: Station,
  bounds: Bounds,
  joint: Joint?,
  stops: Joint,
  drills: Joint,
) -> Bool {
  station.span.start == bounds.low
    and station.span.end == bounds.high
    and (station.treatment is :stopped) == (joint == stops)
    and (station.treatment is :drilled) == (joint == drills)
    and (station.treatment is :mitred(_)) == (joint == :mitre)
}

fn mitre_at(junction: Junction) -> Treatment {
  :mitred(falls: (junction.arms.down is none) == (junction.arms.right is none))
}

fn upright_treatment(junction: Junction?) -> Treatment {
  met = junction else return :untouched
  match met.joint {
    :upright_through | :rail_stops => :untouched
    :rail_through => :drilled
    :upright_stops => :stopped
    :mitre => mitre_at(met)
  }
}

fn rail_treatment(junction: Junction?) -> Treatment {
  met = junction else return :untouched
  match met.joint {
    :rail_through | :upright_stops => :untouched
    :upright_through => :drilled
    :rail_stops => :stopped
    :mitre => mitre_at(met)
  }
}

// A piece that stops against another ends at its near face, and so loses its thickness. Any other
// reaches the far face.
fn extent(first: Station, last: Station) -> Span {
  Span {
    start: if first.treatment is :stopped { first.span.end } else { first.span.start },
    end: if last.treatment is :stopped { last.span.start } else { last.span.end },
  }
}

// A mitre runs from the outer corner to the inner one, so it's 45 degrees only between equal
// widths.
fn end_at(station: Station, width: Int) -> End {
  if station.treatment is :mitred(_) {
    :mitre(angle_of(station.span.size(), width))
  } else {
    :square
  }
}

// Returns the cut for a piece that has these stations in order, and where the piece starts.
fn cut_along(stations: [Station], kind: Kind, width: Int) -> (Cut, Int) {
  claim every station in stations {
    if station.treatment is :drilled {
      any hole in result.0.holes { hole == station.span.start + station.span.end - 2 * result.1 }
    }
  }

  claim every hole in result.0.holes {
    any station in stations {
      station.treatment is :drilled and hole == station.span.start + station.span.end - 2 * result.1
    }
  }

  (first, last) = (stations[0], stations[stations.size - 1])
  span = extent(first, last)
  holes = stations.filter(station => station.treatment is :drilled)
  cut = Cut {
    kind,
    length: span.size(),
    ends: (end_at(first, width), end_at(last, width)),
    has_parallel_mitres: first.treatment is :mitred(_) and first.treatment == last.treatment,
    holes: holes.map(hole => hole.span.start + hole.span.end - 2 * span.start),
  }

  (cut, span.start)
}

fn upright_piece(plan: Plan, index: Int, upright: Upright) -> Piece {
  proved require upright.top < upright.bottom
  claim is_piece_for_upright(plan, index, upright, result)

  column = plan.fit.gate.columns[index]
  var stations = List<Station>()
  for row in reverse upright.top..upright.bottom + 1 {
    invariant stations.size == upright.bottom + 1 - row
    invariant every at, station in stations {
      done = upright.bottom - at
      is_station(
        station,
        row_bounds(plan, done),
        joint_at(plan, done, index),
        :upright_stops,
        :rail_through,
      )
    }

    stations.push(Station {
      span: plan.heights.at(row),
      treatment: upright_treatment(column.junctions[row]),
    })
  }

  prove every row in upright.top..=upright.bottom {
    is_station(
      stations[upright.bottom - row],
      row_bounds(plan, row),
      joint_at(plan, row, index),
      :upright_stops,
      :rail_through,
    )
  }

  (cut, up) = cut_along(stations, :upright(column.stock), plan.shop.width(column.stock))
  Piece {
    cut: Cut { ..cut, has_finial: upright.has_finial },
    across: plan.column_span(index).start,
    up,
  }
}

fn rail_piece(plan: Plan, rail: Rail) -> Piece {
  claim is_piece_for_rail(plan, rail, result)

  var stations = List<Station>()
  for index in rail.reach.from..rail.reach.to + 1 {
    invariant stations.size == index - rail.reach.from
    invariant every at, station in stations {
      done = rail.reach.from + at
      is_station(
        station,
        column_bounds(plan, done),
        joint_at(plan, rail.row, done),
        :rail_stops,
        :upright_through,
      )
    }

    junction = plan.fit.gate.columns[index].junctions[rail.row]
    stations.push(Station { span: plan.column_span(index), treatment: rail_treatment(junction) })
  }

  prove every index in rail.reach.from..=rail.reach.to {
    is_station(
      stations[index - rail.reach.from],
      column_bounds(plan, index),
      joint_at(plan, rail.row, index),
      :rail_stops,
      :upright_through,
    )
  }

  (cut, across) = cut_along(stations, :rail(rail.stock), plan.shop.width(rail.stock))
  Piece { cut, across, up: plan.heights.at(rail.row).start }
}

fn scroll_piece(plan: Plan, scroll: Scroll) -> Piece {
  claim is_piece_for_scroll(plan, scroll, result)

  gap = plan.between(scroll.reach)
  row = plan.heights.at(scroll.row)
  cut = Cut {
    kind: :scroll(scroll.shape, width: gap.size()),
    length: (gap.size() * scroll.percent).ceil_div(100),
    ends: (:square, :square),
  }

  Piece { cut, across: gap.start, up: (row.start + row.end) / 2 }
}

// The length is rounded down, since a brace that's too long would push the frame out of square.
fn diagonal(width: Int, height: Int) -> Int {
  claim result * result <= width * width + height * height < (result + 1) * (result + 1)

  (width * width + height * height).isqrt()
}

fn brace_piece(plan: Plan, brace: Brace) -> Piece {
  claim is_piece_for_brace(plan, brace, result)

  panel = plan.panel(brace)
  (width, height) = (panel.across.size(), panel.up.size())
  at_rail = angle_of(width, height)
  point = End.point(at_rail: at_rail, at_upright: 900 - at_rail)
  cut = Cut {
    kind: :brace(
      brace.slope,
      if brace.slope is :rising { :front } else { :behind },
      size: brace.size,
    ),
    length: diagonal(width, height),
    ends: (point, point),
  }

  Piece { cut, across: panel.across.start, up: panel.up.start }
}

fn upright_pieces(plan: Plan) -> List<Piece> {
  claim result.size == uprights_in(plan.fit.gate.columns).size
  claim every at, one in uprights_in(plan.fit.gate.columns) {
    is_piece_for_upright(plan, one.index, one.upright, result[at])
  }

  var pieces = List<Piece>()
  for index, column in plan.fit.gate.columns {
    spec done = uprights_in(plan.fit.gate.columns[..index])

    invariant pieces.size == done.size
    invariant every at, one in done {
      is_piece_for_upright(plan, one.index, one.upright, pieces[at])
    }

    pieces.append(column.uprights.map(upright => upright_piece(plan, index, upright)))
  }

  pieces
}

pub fn pieces_of(plan: Plan) -> List<Piece> {
  claim lists_each_piece(plan, result)

  // The rest follow from that, since a plan's gate is sound and its rows and columns are apart.
  claim makes_every_joint(plan, result) by {
    every_joint_is_made(plan, result)  // This takes each arm of a junction in turn.
  }

  claim has_no_wide_gap(plan, result) by { gaps_are_narrow(plan, result) }
  claim has_no_clash(plan, result) and stays_inside(plan, result) by {
    nothing_clashes(plan, result)
  }

  var pieces = plan.fit.gate.rails.map(rail => rail_piece(plan, rail))
  pieces.append(upright_pieces(plan))
  pieces.append(plan.fit.gate.braces.map(brace => brace_piece(plan, brace)))
  pieces.append(plan.fit.gate.scrolls.map(scroll => scroll_piece(plan, scroll)))
  pieces
}

// Returns this piece for a leaf that's hinged on the right. Everything is measured from the hinge
// side, so only a brace changes. It stays on its face, so that a pair matches from the road.
pub fn Piece.mirrored(self) -> Piece {
  claim is_mirror_image(self, result)

  :brace(slope, face, size) = @cut.kind else return self
  kind = Kind.brace(if slope is :rising { :falling } else { :rising }, face, size: size)
  Piece { ..self, cut: Cut { ..@cut, kind } }
}
