import ./samples { plan_of, wicket }

fn lengths(pieces: [Piece]) -> List<Int> { pieces.map(piece => piece.cut.length) }

test "a piece loses the thickness of what it stops against, and none at a mitre or a hole" {
  pieces = pieces_of(plan_of(wicket, 448, 1000))

  // The three rails, a stile, the whole bar, the two halves of the other, and a stile.
  expect lengths(pieces) == [408, 328, 408, 900, 960, 520, 260, 900]
  expect pieces.map(piece => (piece.across, piece.up))
    == [(0, 860), (40, 300), (0, 0), (0, 0), (140, 40), (254, 340), (254, 40), (368, 0)]
  expect pieces.map(piece => piece.cut.holes) == [[2 * 147], [2 * 107], [], [], [], [], [], []]
  expect pieces[0].cut.ends == (:mitre(450), :mitre(450))
  expect pieces[1].cut.ends == (:square, :square)
  expect pieces.all(piece => not piece.cut.has_parallel_mitres)
}

test "at a square corner, the piece that goes on covers the other's end" {
  pieces = pieces_of(plan_of(["T=T", "H |", "T=T"], 194, 500))
  expect lengths(pieces) == [114, 114, 500, 420]
}

test "an upright is drilled where a thin rail passes through it" {
  pieces = pieces_of(plan_of(["*=T=*", "H H H", "T-+-T 200 up", "H H H", "*=T=*"], 360, 500))
  expect pieces[1].cut == Cut { kind: :rail(:bar), length: 240, ends: (:square, :square) }
  expect pieces[4].cut
    == Cut { kind: :upright(:tube), length: 420, ends: (:square, :square), holes: [2 * 167] }
}

test "the two angles of a mitre between different widths make a right angle" {
  pieces = pieces_of(plan_of(["*-T", "H H"], 200, 500))
  expect pieces[0].cut.ends == (:mitre(707), :square)
  expect pieces[1].cut.ends == (:square, :mitre(193))
}

test "mitres that slope the same way are told apart from a frame's" {
  pieces = pieces_of(plan_of(["H", "*=*", "  H"], 200, 500))
  expect pieces[0].cut.has_parallel_mitres
}

test "a scroll is repeated with its section, and cut for the gap that it fills" {
  rows: List<Str> = [
    "*=T===T=*",
    "H | S | H",
    "*=T===T=*",
    "  [   ]",
  ]
  scrolls = pieces_of(plan_of(rows, 559, 1000)).filter(piece => piece.cut.kind is :scroll(_, _))
  expect scrolls.map(piece => (piece.cut.kind, piece.cut.length, piece.across, piece.up)) == [
    (:scroll(:s_scroll, width: 100), 450, 153, 500),
    (:scroll(:s_scroll, width: 99), 446, 267, 500),
  ]
}

test "a scroll in a row that has a rail is level with that rail's middle" {
  rows: List<Str> = ["*=T=*", "H | H", "T=TSH 300 up", "H | H", "*=T=*"]
  expect pieces_of(plan_of(rows, 334, 1000)).last()?.up == 320
}

test "a scroll that would stick out above the gate or below it is refused" {
  (rows, line) = each((["HSH", "T=T"], 1), (["T=T", "HSH"], 2))
  expect samples.refusal(() => { _ = plan_of(rows, 200, 1000) })
    == "line {line}, column 1: the scroll that starts here has no room in the gate's top or bottom row"
}

test "a brace is the diagonal of its panel, with a point at each end" {
  // The panel is 60 by 80.
  point = End.point(at_rail: 369, at_upright: 531)
  expect pieces_of(plan_of(["*=*", "H/H", "*=*"], 180, 160)).last() == Piece {
    cut: Cut { kind: :brace(:rising, :front, size: 25), length: 100, ends: (point, point) },
    across: 40,
    up: 40,
  }

  // This one's diagonal is 100.8.
  expect pieces_of(plan_of(["*=*", "H/H", "*=*"], 180, 161)).last()?.cut.length == 100
}

test "in a mirrored leaf only the braces change, and each stays on its face" {
  pieces = pieces_of(plan_of([`*===*`, `H\ /H`, `H X H`, `H/ \H`, `*===*`], 180, 160))
  mirrored = pieces.map(piece => piece.mirrored())
  expect mirrored[..4] == pieces[..4]
  expect pieces[4..].map(piece => piece.cut.kind)
    == [:brace(:falling, :behind, size: 25), :brace(:rising, :front, size: 25)]
  expect mirrored[4..].map(piece => piece.cut.kind)
    == [:brace(:rising, :behind, size: 25), :brace(:falling, :front, size: 25)]
}
