// Two leaves from one drawing, with --pair and --left.
import server/scenarios
import ../main { leaf_file, printed, refused, run_on }
import ../samples { dog_bars, drive, garden, light_shop, shop_lines }

const braced: List<Str> = [
  `*=T=T=*`,
  `H\| | H`,
  `H | | H`,
  `H |\| H`,
  `H | | H`,
  `H | |\H`,
  `*=T=T=*`,
]

test "one sheet covers two equal leaves" with scenarios {
  sheet = """
    Gate     a pair, 1200 mm high
    Left     1465 mm wide, with the marked section 11 times
    Right    1465 mm wide and mirrored, with the marked section 11 times
    Opening  3000 = hinges 60 + uprights 496 + gaps 2434 + meeting 10
    Gaps     left, from its hinge: 94, 93, 94, 93, 94, 94, 93, 94, 94, 93, 94, 93, 94
    Gaps     right, from its hinge: 94, 93, 94, 93, 94, 94, 93, 94, 94, 93, 94, 93, 94
    Widest   94 at any height, with a limit of 100

    Mark  Count  Piece              Stock     Length  Ends
    A         4  rail               40 tube     1385  square, square
    B         2  rail               40 tube     1465  mitre 45°, mitre 45°
    C         4  upright            40 tube     1200  mitre 45°, square
    D        24  upright            14 bar      1160  square, square with a finial
    E         1  brace /, in front  25 brace    1594  each a point, 60.3° at rail and 29.7° at upright
    F         1  brace \\, in front  25 brace    1594  each a point, 60.3° at rail and 29.7° at upright
    G        16  S scroll, 94 wide  strip        423  square, square
    H        10  S scroll, 93 wide  strip        419  square, square

    Holes for 14 bar, to their centers from the hinge or bottom end
    A  101, 208, 316, 423, 531, 639, 746, 854, 962, 1069, 1177, 1284

    Places in the left leaf, from its bottom left to each piece's
    A  1040 up  40 across
    A   830 up  40 across
    B     0 up  0 across
    C     0 up  0, 1425 across
    D    40 up  134, 241, 349, 456, 564, 672, 779, 887, 995, 1102, 1210, 1317 across
    E    40 up  40 across
    G   955 up  40, 255, 470, 578, 793, 901, 1116, 1331 across (the height is to its middle)
    H   955 up  148, 363, 686, 1009, 1224 across (the height is to its middle)

    Places in the right leaf, from its bottom right to each piece's
    A  1040 up  40 across
    A   830 up  40 across
    B     0 up  0 across
    C     0 up  0, 1425 across
    D    40 up  134, 241, 349, 456, 564, 672, 779, 887, 995, 1102, 1210, 1317 across
    F    40 up  40 across
    G   955 up  40, 255, 470, 578, 793, 901, 1116, 1331 across (the height is to its middle)
    H   955 up  148, 363, 686, 1009, 1224 across (the height is to its middle)

    Welds    188 = mitres 4 + butt joints 32 + holes 48 + finials 24 + scroll sides 52 + brace ends 4 + brace crossings 24

    """
  expect run_on(drive, "--width 3000 --height 1200 --pair") == printed(sheet)
}

test "a mirrored brace stays behind, and the meeting takes the odd millimeter" with scenarios {
  sheet = """
    Gate     a pair, 900 mm high
    Left     382 mm wide
    Right    382 mm wide and mirrored
    Opening  821 = hinges 50 + uprights 168 + gaps 596 + meeting 7
    Gaps     left, from its hinge: 99, 100, 99
    Gaps     right, from its hinge: 99, 100, 99
    Widest   100 at any height, with a limit of 100

    Mark  Count  Piece            Stock     Length  Ends
    A         4  rail             30 tube      382  mitre 45°, mitre 45°
    B         4  upright          30 tube      900  mitre 45°, mitre 45°
    C         4  upright          12 bar       840  square, square
    D         1  brace \\, behind  20 brace     899  each a point, 21° at rail and 69° at upright
    E         1  brace /, behind  20 brace     899  each a point, 21° at rail and 69° at upright

    Places in the left leaf, from its bottom left to each piece's
    A  870 up  0 across
    A    0 up  0 across
    B    0 up  0, 352 across
    C   30 up  129, 241 across
    D   30 up  30 across

    Places in the right leaf, from its bottom right to each piece's
    A  870 up  0 across
    A    0 up  0 across
    B    0 up  0, 352 across
    C   30 up  129, 241 across
    E   30 up  30 across

    Welds    24 = mitres 8 + butt joints 8 + brace ends 4 + brace crossings 4

    """
  expect run_on(leaf_file(braced, light_shop()), "--width 821 --height 900 --pair")
    == printed(sheet)
}

test "a pair's widest gap and its note on horns cover the meeting" with scenarios {
  // It has a horn at the hinge, and a step down to the latch.
  rows: List<Str> = [
    "H",
    "T=T=*    100 down",
    "H | H",
    "T=+=T=*  500 up",
    "H | H H",
    "*=T=T=*",
  ]
  stepped = leaf_file(rows, shop_lines(bar: 12, max_gap: 300, hinge: 25, latch: 8))
  sheet = """
    Gate     a pair, 1100 mm high
    Left     431 mm wide
    Right    431 mm wide and mirrored
    Opening  920 = hinges 50 + uprights 264 + gaps 598 + meeting 8
    Gaps     left, from its hinge: 100, 99, 100
    Gaps     right, from its hinge: 100, 99, 100
    Widest   288 at any height, with a limit of 300, apart from 790 between horns or feet

    Mark  Count  Piece    Stock    Length  Ends
    A         2  rail     40 tube     251  square, mitre 45°
    B         2  rail     40 tube     211  square, square
    C         2  rail     40 tube     140  square, mitre 45°
    D         2  rail     40 tube     431  mitre 45°, mitre 45°
    E         2  upright  40 tube    1100  mitre 45°, square
    F         2  upright  12 bar      920  square, square
    G         2  upright  40 tube     960  square, mitre 45°
    H         2  upright  40 tube     540  mitre 45°, mitre 45°

    Holes for 12 bar, to their centers from the hinge or bottom end
    B  106

    Places in the left leaf, from its bottom left to each piece's
    A  960 up  40 across
    B  500 up  40 across
    C  500 up  291 across
    D    0 up  0 across
    E    0 up  0 across
    F   40 up  140 across
    G   40 up  251 across
    H    0 up  391 across

    Places in the right leaf, from its bottom right to each piece's
    A  960 up  40 across
    B  500 up  40 across
    C  500 up  291 across
    D    0 up  0 across
    E    0 up  0 across
    F   40 up  140 across
    G   40 up  251 across
    H    0 up  391 across

    Welds    24 = mitres 8 + butt joints 14 + holes 2

    """
  expect run_on(stepped, "--width 920 --height 1100 --pair") == printed(sheet)
}

test "spears that leave too much across the meeting are refused" with scenarios {
  expect run_on(garden, "--width 3000 --height 1200 --pair")
    == refused("line 12, column 13: the gap across the meeting would be 278 mm, and max-gap is 100")
}

test "a meeting that only its odd millimeter takes over the limit is refused" with scenarios {
  expect run_on(leaf_file(braced, light_shop(latch: 100)), "--width 915 --height 900 --pair")
    == refused("line 7, column 7: the gap across the meeting would be 101 mm, and max-gap is 100")
}

test "unequal leaves have matching gaps" with scenarios {
  sheet = """
    Gate     a pair, 1200 mm high
    Left     961 mm wide, with the marked section 6 times
    Right    1969 mm wide and mirrored, with the marked section 15 times
    Opening  3000 = hinges 60 + uprights 482 + gaps 2448 + meeting 10
    Gaps     left, from its hinge: 98, 98, 98, 98, 97, 98, 98, 98
    Gaps     right, from its hinge: 98, 98, 98, 98, 98, 98, 98, 98, 97, 98, 98, 98, 98, 98, 98, 98, 98
    Widest   98 at any height, with a limit of 100

    Mark  Count  Piece              Stock     Length  Ends
    A         2  rail               40 tube      881  square, square
    B         1  rail               40 tube      961  mitre 45°, mitre 45°
    C         2  rail               40 tube     1889  square, square
    D         1  rail               40 tube     1969  mitre 45°, mitre 45°
    E         4  upright            40 tube     1200  mitre 45°, square
    F        23  upright            14 bar      1160  square, square with a finial
    G         1  brace /, in front  25 brace    1183  each a point, 48.1° at rail and 41.9° at upright
    H         1  brace \\, in front  25 brace    2047  each a point, 67.3° at rail and 22.7° at upright
    I        23  S scroll, 98 wide  strip        441  square, square
    J         2  S scroll, 97 wide  strip        437  square, square

    Holes for 14 bar, to their centers from the hinge or bottom end
    A  105, 217, 329, 441, 552, 664, 776
    C  105, 217, 329, 441, 553, 665, 777, 889, 1000, 1112, 1224, 1336, 1448, 1560, 1672, 1784

    Places in the left leaf, from its bottom left to each piece's
    A  1040 up  40 across
    A   830 up  40 across
    B     0 up  0 across
    E     0 up  0, 921 across
    F    40 up  138, 250, 362, 474, 585, 697, 809 across
    G    40 up  40 across
    I   955 up  40, 152, 264, 376, 599, 711, 823 across (the height is to its middle)
    J   955 up  488 across (the height is to its middle)

    Places in the right leaf, from its bottom right to each piece's
    C  1040 up  40 across
    C   830 up  40 across
    D     0 up  0 across
    E     0 up  0, 1929 across
    F    40 up  138, 250, 362, 474, 586, 698, 810, 922, 1033, 1145, 1257, 1369, 1481, 1593, 1705, 1817 across
    H    40 up  40 across
    I   955 up  40, 152, 264, 376, 488, 600, 712, 824, 1047, 1159, 1271, 1383, 1495, 1607, 1719, 1831 across (the height is to its middle)
    J   955 up  936 across (the height is to its middle)

    Welds    181 = mitres 4 + butt joints 31 + holes 46 + finials 23 + scroll sides 50 + brace ends 4 + brace crossings 23

    """
  expect run_on(drive, "--width 3000 --height 1200 --pair --left 1000") == printed(sheet)
}

test "of two splits that are as near, the narrower left leaf is taken" with scenarios {
  sheet = """
    Gate     a pair, 1000 mm high
    Left     1158 mm wide, with the marked section 9 times
    Right    1157 mm wide and mirrored, with the marked section 9 times
    Opening  2400 = hinges 70 + uprights 616 + gaps 1699 + meeting 15
    Gaps     left, from its hinge: 43, 42, 43, 42, 43, 42, 43, 42, 43, 42, 43, 42, 43, 42, 43, 42, 43, 42, 43, 42
    Gaps     right, from its hinge: 42, 43, 42, 43, 42, 43, 42, 43, 42, 43, 42, 42, 43, 42, 43, 42, 43, 42, 43, 42
    Widest   97 at any height, with a limit of 100, apart from 1078 between horns or feet

    Mark  Count  Piece    Stock    Length  Ends
    A         1  rail     40 tube    1078  square, square
    B         1  rail     12 bar     1078  square, square
    C         1  rail     40 tube    1158  mitre 45°, mitre 45°
    D         1  rail     40 tube    1077  square, square
    E         1  rail     12 bar     1077  square, square
    F         1  rail     40 tube    1157  mitre 45°, mitre 45°
    G         4  upright  40 tube    1000  mitre 45°, square
    H        20  upright  12 bar      860  square, square
    I        18  upright  12 bar      510  square, square with a finial

    Holes for 12 bar, to their centers from the hinge or bottom end
    B  49, 103, 158, 212, 267, 321, 376, 430, 485, 539, 594, 648, 703, 757, 812, 866, 921, 975, 1030 (as wide as the stock: punch hot, or use deeper bar)
    E  48, 103, 157, 212, 266, 321, 375, 430, 484, 539, 593, 647, 702, 756, 811, 865, 920, 974, 1029 (as wide as the stock: punch hot, or use deeper bar)

    Places in the left leaf, from its bottom left to each piece's
    A  900 up  40 across
    B  450 up  40 across
    C    0 up  0 across
    G    0 up  0, 1118 across
    H   40 up  83, 192, 301, 410, 519, 628, 737, 846, 955, 1064 across
    I   40 up  137, 246, 355, 464, 573, 682, 791, 900, 1009 across

    Places in the right leaf, from its bottom right to each piece's
    D  900 up  40 across
    E  450 up  40 across
    F    0 up  0 across
    G    0 up  0, 1117 across
    H   40 up  82, 191, 300, 409, 518, 627, 736, 845, 954, 1063 across
    I   40 up  137, 246, 355, 464, 573, 681, 790, 899, 1008 across

    Welds    126 = mitres 4 + butt joints 66 + holes 38 + finials 18

    """
  expect run_on(dog_bars, "--width 2400 --height 1000 --pair --left 1212") == printed(sheet)
}

test "unequal leaves need a section" with scenarios {
  (width, left) = each((821, 300), (2, 1))  // It's named before an opening that's too narrow.
  expect run_on(
    leaf_file(braced, light_shop()),
    "--width {width} --height 900 --pair --left {left}",
  ) == refused("unequal leaves need a marked section to repeat")
}
