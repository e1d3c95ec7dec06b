// The whole sheet for a single gate.
import server/scenarios
import ../main { leaf_file, printed, run_on }
import ../samples { garden, shop_lines, wicket }

pub const garden_sheet = """
  Gate     960 mm wide and 1200 mm high, with the marked section 6 times
  Opening  1000 = hinge 30 + uprights 178 + gaps 782 + latch 10
  Gaps     98, 98, 97, 98, 98, 98, 97, 98
  Widest   98 at any height, with a limit of 100

  Mark  Count  Piece              Stock     Length  Ends
  A         1  rail               40 tube      960  mitre 45°, mitre 45°
  B         1  rail               40 tube      880  square, square
  C         1  rail               40 tube      960  mitre 45°, mitre 45°
  D         2  upright            40 tube     1080  mitre 45°, mitre 45°
  E         7  upright            14 bar      1160  square, square with a finial
  F         1  brace /, in front  25 brace    1182  each a point, 48.1° at rail and 41.9° at upright
  G         6  S scroll, 98 wide  strip        441  square, square
  H         2  S scroll, 97 wide  strip        437  square, square

  Holes for 14 bar, to their centers from the left or bottom end
  A  145, 257, 368, 480, 592, 704, 815
  B  105, 217, 328, 440, 552, 664, 775

  Places, from the gate's bottom left to each piece's
  A  1040 up  0 across
  B   830 up  40 across
  C     0 up  0 across
  D     0 up  0, 920 across
  E    40 up  138, 250, 361, 473, 585, 697, 808 across
  F    40 up  40 across
  G   955 up  40, 152, 375, 487, 599, 822 across (the height is to its middle)
  H   955 up  264, 711 across (the height is to its middle)

  Welds    59 = mitres 4 + butt joints 9 + holes 14 + finials 7 + scroll sides 16 + brace ends 2 + brace crossings 7

  """

test "the sheet for a small gate" with scenarios {
  sheet = """
    Gate     406 mm wide and 1000 mm high
    Opening  446 = hinge 30 + uprights 108 + gaps 298 + latch 10
    Gaps     99, 100, 99
    Widest   100 at any height, with a limit of 100

    Mark  Count  Piece    Stock    Length  Ends
    A         1  rail     40 tube     406  mitre 45°, mitre 45°
    B         1  rail     40 tube     326  square, square
    C         1  rail     40 tube     406  mitre 45°, mitre 45°
    D         2  upright  40 tube     900  mitre 45°, mitre 45°
    E         1  upright  14 bar      960  square, square
    F         1  upright  14 bar      520  square, square
    G         1  upright  14 bar      260  square, square

    Holes for 14 bar, to their centers from the left or bottom end
    A  146
    B  106

    Places, from the gate's bottom left to each piece's
    A  860 up  0 across
    B  300 up  40 across
    C    0 up  0 across
    D    0 up  0, 366 across
    E   40 up  139 across
    F  340 up  253 across
    G   40 up  253 across

    Welds    13 = mitres 4 + butt joints 7 + holes 2

    """
  expect run_on(leaf_file(wicket), "--width 446 --height 1000") == printed(sheet)
}

test "the README's example" with scenarios {
  expect run_on(garden, "--width 1000 --height 1200") == printed(garden_sheet)
}

test "a hole in an upright tube gets no note" with scenarios {
  rows: List<Str> = [
    "*=T=T=T=*",
    "H | H | H",
    "T-T-+-T-T",
    "H | H | H",
    "*=T=T=T=*",
  ]
  sheet = """
    Gate     460 mm wide and 900 mm high
    Opening  500 = hinge 30 + uprights 148 + gaps 312 + latch 10
    Gaps     78, 78, 78, 78
    Widest   78 at any height, with a limit of 100

    Mark  Count  Piece    Stock    Length  Ends
    A         2  rail     40 tube     460  mitre 45°, mitre 45°
    B         1  rail     14 bar      380  square, square
    C         2  upright  40 tube     900  mitre 45°, mitre 45°
    D         4  upright  14 bar      403  square, square
    E         1  upright  40 tube     820  square, square

    Holes for 14 bar, to their centers from the left or bottom end
    E  410

    Places, from the gate's bottom left to each piece's
    A  860 up  0 across
    A    0 up  0 across
    B  443 up  40 across
    C    0 up  0, 420 across
    D  457 up  118, 328 across
    D   40 up  118, 328 across
    E   40 up  210 across

    Welds    17 = mitres 4 + butt joints 12 + holes 1

    """
  expect run_on(leaf_file(rows), "--width 500 --height 900") == printed(sheet)
}

test "crossed braces, C scrolls and spirals are each listed and placed" with scenarios {
  rows: List<Str> = [
    `*===T===T===*`,
    `H C | @ | C H`,
    `T===+===+===T  200 down`,
    `H\  |   |  /H`,
    `H \ |   | / H`,
    `H  \|   |/  H`,
    `H   |   |   H`,
    `H   |\ /|   H`,
    `H   | X |   H`,
    `H   |/ \|   H`,
    `H   |   |   H`,
    `H  /|   |\  H`,
    `H / |   | \ H`,
    `H/  |   |  \H`,
    `*===T===T===*`,
    `    [   ]`,
  ]
  sheet = """
    Gate     560 mm wide and 1000 mm high, with the marked section 3 times
    Opening  600 = hinge 30 + uprights 136 + gaps 424 + latch 10
    Gaps     85, 85, 84, 85, 85
    Widest   85 at any height, with a limit of 100

    Mark  Count  Piece              Stock     Length  Ends
    A         2  rail               40 tube      560  mitre 45°, mitre 45°
    B         1  rail               40 tube      480  square, square
    C         2  upright            40 tube     1000  mitre 45°, mitre 45°
    D         4  upright            14 bar       920  square, square
    E         1  brace \\, behind    25 brace     865  each a point, 33.7° at rail and 56.3° at upright
    F         1  brace /, in front  25 brace     865  each a point, 33.7° at rail and 56.3° at upright
    G         2  C scroll, 85 wide  strip        221  square, square
    H         2  spiral, 85 wide    strip        595  square, square
    I         1  spiral, 84 wide    strip        588  square, square

    Holes for 14 bar, to their centers from the left or bottom end
    B  92, 191, 289, 388

    Places, from the gate's bottom left to each piece's
    A  960 up  0 across
    A    0 up  0 across
    B  760 up  40 across
    C    0 up  0, 520 across
    D   40 up  125, 224, 322, 421 across
    E   40 up  40 across
    F   40 up  40 across
    G  880 up  40, 435 across (the height is to its middle)
    H  880 up  139, 336 across (the height is to its middle)
    I  880 up  238 across (the height is to its middle)

    Welds    40 = mitres 4 + butt joints 10 + holes 4 + scroll sides 10 + brace ends 4 + brace crossings 8

    """
  file = leaf_file(rows, shop_lines() + "c-scroll 260\nspiral 700\n")
  expect run_on(file, "--width 600 --height 1000") == printed(sheet)
}

test "parallel mitres are named, and a bar of odd width has its holes on half millimeters"
    with scenarios {
  rows: List<Str> = [
    "    *=T=*",
    "    H | H",
    "*=T=* | H",
    "H |   | H",
    "T=+===+=T",
    "H |   | H",
    "*=T===T=*",
  ]
  sheet = """
    Gate     360 mm wide and 900 mm high
    Opening  400 = hinge 30 + uprights 150 + gaps 210 + latch 10
    Gaps     53, 52, 53, 52
    Widest   145 at any height, with a limit of 150

    Mark  Count  Piece    Stock    Length  Ends
    A         1  rail     40 tube     200  mitre 45°, mitre 45°
    B         1  rail     40 tube     200  mitre 45°, mitre 45°, sloping the same way
    C         1  rail     40 tube     280  square, square
    D         1  rail     40 tube     360  mitre 45°, mitre 45°
    E         1  upright  40 tube     613  mitre 45°, mitre 45°
    F         1  upright  15 bar      533  square, square
    G         1  upright  40 tube     327  mitre 45°, mitre 45°, sloping the same way
    H         1  upright  15 bar      820  square, square
    I         1  upright  40 tube     900  mitre 45°, mitre 45°

    Holes for 15 bar, to their centers from the left or bottom end
    C  60.5, 220.5

    Places, from the gate's bottom left to each piece's
    A  860 up  160 across
    B  573 up  0 across
    C  287 up  40 across
    D    0 up  0 across
    E    0 up  0 across
    F   40 up  93 across
    G  573 up  160 across
    H   40 up  253 across
    I    0 up  320 across

    Welds    14 = mitres 6 + butt joints 6 + holes 2

    """
  file = leaf_file(rows, shop_lines(bar: 15, max_gap: 150))
  expect run_on(file, "--width 400 --height 900") == printed(sheet)
}

test "rails that join from one copy to the next are listed as one piece" with scenarios {
  rows: List<Str> = [
    "*=T=T=T=T=*",
    "H | | | | H",
    "T=+=T T=+=T",
    "H | | | | H",
    "*=T=T=T=T=*",
    "  [     ]",
  ]
  sheet = """
    Gate     860 mm wide and 900 mm high, with the marked section 2 times
    Opening  900 = hinge 30 + uprights 178 + gaps 682 + latch 10
    Gaps     85, 86, 85, 85, 85, 86, 85, 85
    Widest   86 at any height, with a limit of 100

    Mark  Count  Piece    Stock    Length  Ends
    A         2  rail     40 tube     860  mitre 45°, mitre 45°
    B         1  rail     40 tube     185  square, square
    C         2  rail     40 tube     184  square, square
    D         2  upright  40 tube     900  mitre 45°, mitre 45°
    E         7  upright  14 bar      820  square, square

    Holes for 14 bar, to their centers from the left or bottom end
    B  92
    C  92

    Places, from the gate's bottom left to each piece's
    A  860 up  0 across
    A    0 up  0 across
    B  430 up  40 across
    C  430 up  338, 636 across
    D    0 up  0, 820 across
    E   40 up  125, 225, 324, 423, 522, 622, 721 across

    Welds    27 = mitres 4 + butt joints 20 + holes 3

    """
  expect run_on(leaf_file(rows), "--width 900 --height 900") == printed(sheet)
}
