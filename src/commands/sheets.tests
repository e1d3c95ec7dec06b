// The whole sheet for a single gate.
import server/scenarios
import ../main { leaf_file, printed, run_on }
import ../samples { garden, wicket }

pub const garden_sheet = """
  Gate     960 mm wide and 1200 mm high, with the marked section 6 times
  Opening  1000 = hinge 30 + uprights 178 + gaps 782 + latch 10
  Gaps     98, 98, 97, 98, 98, 98, 97, 98
  Widest   98 at any height, with a limit of 100

  Mark  Count  Piece              Stock     Length  Ends
  A         1  rail               40 tube      960  mitre 45°, mitre 45°
  B         1  rail               40 tube      880  square, square
  C         1  rail               40 tube      960  mitre 45°, mitre 45°
  D         2  upright            40 tube     1080  mitre 45°, mitre 45°
  E         7  upright            14 bar      1160  square, square with a finial
  F         1  brace /, in front  25 brace    1182  each a point, 48.1° at rail and 41.9° at upright
  G         6  S scroll, 98 wide  strip        441  square, square
  H         2  S scroll, 97 wide  strip        437  square, square

  Holes for 14 bar, to their centers from the left or bottom end
  A  145, 257, 368, 480, 592, 704, 815
  B  105, 217, 328, 440, 552, 664, 775

  Places, from the gate's bottom left to each piece's
  A  1040 up  0 across
  B   830 up  40 across
  C     0 up  0 across
  D     0 up  0, 920 across
  E    40 up  138, 250, 361, 473, 585, 697, 808 across
  F    40 up  40 across
  G   955 up  40, 152, 375, 487, 599, 822 across (the height is to its middle)
  H   955 up  264, 711 across (the height is to its middle)

  Welds    59 = mitres 4 + butt joints 9 + holes 14 + finials 7 + scroll sides 16 + brace ends 2 + brace crossings 7

  """

test "the sheet for a small gate" with scenarios {
  sheet = """
    Gate     406 mm wide and 1000 mm high
    Opening  446 = hinge 30 + uprights 108 + gaps 298 + latch 10
    Gaps     99, 100, 99
    Widest   100 at any height, with a limit of 100

    Mark  Count  Piece    Stock    Length  Ends
    A         1  rail     40 tube     406  mitre 45°, mitre 45°
    B         1  rail     40 tube     326  square, square
    C         1  rail     40 tube     406  mitre 45°, mitre 45°
    D         2  upright  40 tube     900  mitre 45°, mitre 45°
    E         1  upright  14 bar      960  square, square
    F         1  upright  14 bar      520  square, square
    G         1  upright  14 bar      260  square, square

    Holes for 14 bar, to their centers from the left or bottom end
    A  146
    B  106

    Places, from the gate's bottom left to each piece's
    A  860 up  0 across
    B  300 up  40 across
    C    0 up  0 across
    D    0 up  0, 366 across
    E   40 up  139 across
    F  340 up  253 across
    G   40 up  253 across

    Welds    13 = mitres 4 + butt joints 7 + holes 2

    """
  expect run_on(leaf_file(wicket), "--width 446 --height 1000") == printed(sheet)
}

test "the README's example" with scenarios {
  expect run_on(garden, "--width 1000 --height 1200") == printed(garden_sheet)
}

test "a hole in an upright tube gets no note" with scenarios {
  rows: List<Str> = [
    "*=T=T=T=*",
    "H | H | H",
    "T-T-+-T-T",
    "H | H | H",
    "*=T=T=T=*",
  ]
  sheet = """
    Gate     460 mm wide and 900 mm high
    Opening  500 = hinge 30 + uprights 148 + gaps 312 + latch 10
    Gaps     78, 78, 78, 78
    Widest   78 at any height, with a limit of 100

    Mark  Count  Piece    Stock    Length  Ends
    A         2  rail     40 tube     460  mitre 45°, mitre 45°
    B         1  rail     14 bar      380  square, square
    C         2  upright  40 tube     900  mitre 45°, mitre 45°
    D         4  upright  14 bar      403  square, square
    E         1  upright  40 tube     820  square, square

    Holes for 14 bar, to their centers from the left or bottom end
    E  410

    Places, from the gate's bottom left to each piece's
    A  860 up  0 across
    A    0 up  0 across
    B  443 up  40 across
    C    0 up  0, 420 across
    D  457 up  118, 328 across
    D   40 up  118, 328 across
    E   40 up  210 across

    Welds    17 = mitres 4 + butt joints 12 + holes 1

    """
  expect run_on(leaf_file(rows), "--width 500 --height 900") == printed(sheet)
}
