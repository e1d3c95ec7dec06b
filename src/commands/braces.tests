// What a brace needs at its ends, where it's welded, and which corner its refusals name.
import server/scenarios
import ../main { leaf_file, printed, refused, run_on }
import ../samples { shop_lines }

const thin_corners = "the brace from this corner lies on thin bars, so it needs tube at each end"

const two_braces = """
  *===T===T=*
  H   |   | H
  T---+-T-+-T
  H  /| |/| H
  H / | | | H
  H/  |/| | H
  T---+-T-+-T
  H   |   | H
  *===T===T=*
      [   ]
  """

test "a brace on thin bars can't end in thin corners" with scenarios {
  rows: List<Str> = [
    "*=T=T=T=T=*",
    "H | | | | H",
    "T-+-+-+-+-T",
    "H | | |/| H",
    "H | | | | H",
    "H | |/| | H",
    "H | | | | H",
    "H |/| | | H",
    "T-+-+-+-+-T",
    "H | | | | H",
    "*=T=T=T=T=*",
    "    [ ]",
  ]
  expect run_on(leaf_file(rows), "--width 1000 --height 1200")
    == refused("line 9, column 9: {thin_corners}")
}

test "a brace on thin bars can't have even one end in a thin corner" with scenarios {
  rows: List<Str> = [
    `*=T=T=T=*`,
    `H |\| | H`,
    `H | | | H`,
    `H | |\| H`,
    `T-+-+-+-T`,
    `H | | | H`,
    `*=T=T=T=*`,
  ]
  expect run_on(leaf_file(rows), "--width 500 --height 900")
    == refused("line 7, column 3: {thin_corners}")
}

test "a brace needs only one tube at each end, and holes in a thin rail get a note" with scenarios {
  rows: List<Str> = [
    "*=T=T=T=*",
    "H |/| | H",
    "H | | | H",
    "H/| | | H",
    "T-+-+-+-T",
    "H | | | H",
    "*=T=T=T=*",
  ]
  sheet = """
    Gate     460 mm wide and 900 mm high
    Opening  500 = hinge 30 + uprights 122 + gaps 338 + latch 10
    Gaps     85, 84, 85, 84
    Widest   85 at any height, with a limit of 100

    Mark  Count  Piece              Stock     Length  Ends
    A         2  rail               40 tube      460  mitre 45°, mitre 45°
    B         1  rail               14 bar       380  square, square
    C         2  upright            40 tube      900  mitre 45°, mitre 45°
    D         3  upright            14 bar       820  square, square
    E         1  brace /, in front  25 brace     567  each a point, 18.8° at rail and 71.2° at upright

    Holes for 14 bar, to their centers from the left or bottom end
    B  92, 190, 289 (as wide as the stock: punch hot, or use deeper bar)

    Places, from the gate's bottom left to each piece's
    A  860 up  0 across
    A    0 up  0 across
    B  309 up  40 across
    C    0 up  0, 420 across
    D   40 up  125, 223, 322 across
    E  323 up  40 across

    Welds    18 = mitres 4 + butt joints 8 + holes 3 + brace ends 2 + brace crossings 1

    """
  expect run_on(leaf_file(rows), "--width 500 --height 900") == printed(sheet)
}

test "a brace with no upright in its panel may end in thin corners" with scenarios {
  rows: List<Str> = [
    "*==T==T==*",
    "H  |  |  H",
    "T--+--+--T  150 down",
    "H  | /|  H",
    "H  |/ |  H",
    "T--+--+--T  270 down",
    "H  |  |  H",
    "*==T==T==*",
    "   [  ]",
  ]
  sheet = """
    Gate     560 mm wide and 900 mm high, with the marked section 3 times
    Opening  600 = hinge 30 + uprights 136 + gaps 424 + latch 10
    Gaps     85, 85, 84, 85, 85
    Widest   85 at any height, with a limit of 100

    Mark  Count  Piece              Stock     Length  Ends
    A         2  rail               40 tube      560  mitre 45°, mitre 45°
    B         2  rail               14 bar       480  square, square
    C         2  upright            40 tube      900  mitre 45°, mitre 45°
    D         4  upright            14 bar       820  square, square
    E         2  brace /, in front  25 brace     135  each a point, 38.7° at rail and 51.3° at upright
    F         1  brace /, in front  25 brace     135  each a point, 38.4° at rail and 51.6° at upright

    Holes for 14 bar, to their centers from the left or bottom end
    B  92, 191, 289, 388 (as wide as the stock: punch hot, or use deeper bar)

    Places, from the gate's bottom left to each piece's
    A  860 up  0 across
    A    0 up  0 across
    B  736 up  40 across
    B  616 up  40 across
    C    0 up  0, 520 across
    D   40 up  125, 224, 322, 421 across
    E  630 up  139, 336 across
    F  630 up  238 across

    Welds    30 = mitres 4 + butt joints 12 + holes 8 + brace ends 6

    """
  expect run_on(leaf_file(rows), "--width 600 --height 900") == printed(sheet)
}

test "a brace is welded to a short bar if it's over any of its tip" with scenarios {
  (tip, welds) = each(
    (516, "7 = mitres 4 + butt joints 1 + brace ends 2"),
    (517, "8 = mitres 4 + butt joints 1 + brace ends 2 + brace crossings 1"),
    (590, "8 = mitres 4 + butt joints 1 + brace ends 2 + brace crossings 1"),
  )

  rows: List<Str> = [
    "*=====*",
    "H    /H",
    "H   / H",
    "H  |  H  {tip} up",
    "H /|  H",
    "H/ |  H",
    "*==T==*",
  ]
  sheet = """
    Gate     174 mm wide and 1200 mm high
    Opening  214 = hinge 30 + uprights 94 + gaps 80 + latch 10
    Gaps     40, 40
    Widest   94 at any height, with a limit of 110

    Mark  Count  Piece              Stock     Length  Ends
    A         2  rail               40 tube      174  mitre 45°, mitre 45°
    B         2  upright            40 tube     1200  mitre 45°, mitre 45°
    C         1  upright            14 bar       {tip - 40}  square, square
    D         1  brace /, in front  25 brace    1123  each a point, 4.8° at rail and 85.2° at upright

    Places, from the gate's bottom left to each piece's
    A  1160 up  0 across
    A     0 up  0 across
    B     0 up  0, 134 across
    C    40 up  80 across
    D    40 up  40 across

    Welds    {welds}

    """
  expect run_on(leaf_file(rows, shop_lines(max_gap: 110)), "--width 214 --height 1200")
    == printed(sheet)
}

test "a brace is welded to a bar whose corner it just touches, in each leaf of a pair"
    with scenarios {
  rows: List<Str> = [
    `*==T==*`,
    `H\ |  H`,
    `H \|  H`,
    `H  |  H  688 up`,
    `H   \ H`,
    `H    \H`,
    `*=====*`,
  ]
  sheet = """
    Gate     a pair, 1208 mm high
    Left     174 mm wide
    Right    174 mm wide and mirrored
    Opening  418 = hinges 60 + uprights 188 + gaps 160 + meeting 10
    Gaps     left, from its hinge: 40, 40
    Gaps     right, from its hinge: 40, 40
    Widest   94 at any height, with a limit of 110

    Mark  Count  Piece            Stock     Length  Ends
    A         4  rail             40 tube      174  mitre 45°, mitre 45°
    B         4  upright          40 tube     1208  mitre 45°, mitre 45°
    C         2  upright          14 bar       480  square, square
    D         1  brace \\, behind  25 brace    1131  each a point, 4.8° at rail and 85.2° at upright
    E         1  brace /, behind  25 brace    1131  each a point, 4.8° at rail and 85.2° at upright

    Places in the left leaf, from its bottom left to each piece's
    A  1168 up  0 across
    A     0 up  0 across
    B     0 up  0, 134 across
    C   688 up  80 across
    D    40 up  40 across

    Places in the right leaf, from its bottom right to each piece's
    A  1168 up  0 across
    A     0 up  0 across
    B     0 up  0, 134 across
    C   688 up  80 across
    E    40 up  40 across

    Welds    16 = mitres 8 + butt joints 2 + brace ends 4 + brace crossings 2

    """
  expect run_on(leaf_file(rows, shop_lines(max_gap: 110)), "--width 418 --height 1208 --pair")
    == printed(sheet)
}

test "a refusal names the brace in the section, and not the sound one beside it" with scenarios {
  expect run_on(leaf_file([two_braces]), "--width {each(300, 1000)} --height 1200")
    == refused("line 9, column 9: {thin_corners}")
}

test "a gate is built once the brace that its refusal names is rubbed out" with scenarios {
  sheet = """
    Gate     960 mm wide and 1200 mm high, with the marked section 7 times
    Opening  1000 = hinge 30 + uprights 290 + gaps 670 + latch 10
    Gaps     42, 42, 42, 42, 41, 42, 42, 42, 42, 42, 42, 42, 41, 42, 42, 42
    Widest   98 at any height, with a limit of 100

    Mark  Count  Piece              Stock     Length  Ends
    A         2  rail               40 tube      960  mitre 45°, mitre 45°
    B         2  rail               14 bar       880  square, square
    C         2  upright            40 tube     1200  mitre 45°, mitre 45°
    D         8  upright            14 bar      1120  square, square
    E         7  upright            14 bar       546  square, square
    F         1  brace /, in front  25 brace     547  each a point, 4.4° at rail and 85.6° at upright

    Holes for 14 bar, to their centers from the left or bottom end
    B  49, 161, 272, 384, 496, 608, 719, 831 (as wide as the stock: punch hot, or use deeper bar)

    Places, from the gate's bottom left to each piece's
    A  1160 up  0 across
    A     0 up  0 across
    B   873 up  40 across
    B   313 up  40 across
    C     0 up  0, 920 across
    D    40 up  82, 194, 305, 417, 529, 641, 752, 864 across
    E   327 up  138, 250, 361, 473, 585, 697, 808 across
    F   327 up  40 across

    Welds    56 = mitres 4 + butt joints 34 + holes 16 + brace ends 2

    """
  expect run_on(leaf_file([two_braces.replace("|/|", "| |")]), "--width 1000 --height 1200")
    == printed(sheet)
}

test "a repeated brace that falls is refused at its top corner" with scenarios {
  rows: List<Str> = [
    `*=T===T=*`,
    `H |   | H`,
    `T-+-T-+-T`,
    `H |\| | H`,
    `H | | | H`,
    `H | |\| H`,
    `T-+-T-+-T`,
    `H |   | H`,
    `*=T===T=*`,
    `  [   ]`,
  ]
  expect run_on(leaf_file(rows), "--width 1000 --height 1200")
    == refused("line 9, column 3: {thin_corners}")
}

test "a repeated brace with a tube in its panel is refused at its top corner" with scenarios {
  rows: List<Str> = [
    "*=T=====T=*",
    "H |    /| H",
    "H |   / | H",
    "H |  /  | H",
    "H | /   | H",
    "H |/  H | H",
    "*=T===T=T=*",
    "  [     ]",
  ]
  why = "the brace from this corner has a rail or a tube in its panel"
  expect run_on(leaf_file(rows), "--width 1000 --height 1200") == refused("line 7, column 9: {why}")
}

test "a repeated brace that shares its panel is refused at its top corner" with scenarios {
  rows: List<Str> = [
    "*=T=T=T=T=*",
    "H | |/|/| H",
    "H | | | | H",
    "H |/|/| | H",
    "*=T=T=T=T=*",
    "  [     ]",
  ]
  why = "the brace from this corner shares its panel with one that slopes the same way"
  expect run_on(leaf_file(rows), "--width 3000 --height 1200 --pair --left 1000")
    == refused("line 7, column 9: {why}")
}
