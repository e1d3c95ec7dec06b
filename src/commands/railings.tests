// Matching a railing's gap, with --gap.
import server/scenarios
import ../main { leaf_file, printed, run_on }
import ../samples { dog_bars, drive, garden, light_shop, two_bars }
import ./sheets { garden_sheet }

test "the garden gate gets one more copy to match a railing" with scenarios {
  sheet = """
    Gate     960 mm wide and 1200 mm high, with the marked section 7 times
    Opening  1000 = hinge 30 + uprights 192 + gaps 768 + latch 10
    Gaps     85, 86, 85, 85, 86, 85, 85, 86, 85
    Widest   86 at any height, with a limit of 100

    Mark  Count  Piece              Stock     Length  Ends
    A         1  rail               40 tube      960  mitre 45°, mitre 45°
    B         1  rail               40 tube      880  square, square
    C         1  rail               40 tube      960  mitre 45°, mitre 45°
    D         2  upright            40 tube     1080  mitre 45°, mitre 45°
    E         8  upright            14 bar      1160  square, square with a finial
    F         1  brace /, in front  25 brace    1182  each a point, 48.1° at rail and 41.9° at upright
    G         6  S scroll, 85 wide  strip        383  square, square
    H         3  S scroll, 86 wide  strip        387  square, square

    Holes for 14 bar, to their centers from the left or bottom end
    A  132, 232, 331, 430, 530, 629, 728, 828
    B  92, 192, 291, 390, 490, 589, 688, 788

    Places, from the gate's bottom left to each piece's
    A  1040 up  0 across
    B   830 up  40 across
    C     0 up  0 across
    D     0 up  0, 920 across
    E    40 up  125, 225, 324, 423, 523, 622, 721, 821 across
    F    40 up  40 across
    G   955 up  40, 239, 338, 537, 636, 835 across (the height is to its middle)
    H   955 up  139, 437, 735 across (the height is to its middle)

    Welds    66 = mitres 4 + butt joints 10 + holes 16 + finials 8 + scroll sides 18 + brace ends 2 + brace crossings 8

    """
  expect run_on(garden, "--width 1000 --height 1200 --gap 82") == printed(sheet)
}

test "a gap that's narrower than the railing's is taken if it's nearer" with scenarios {
  sheet = """
    Gate     960 mm wide and 1200 mm high, with the marked section 8 times
    Opening  1000 = hinge 30 + uprights 206 + gaps 754 + latch 10
    Gaps     75, 76, 75, 76, 75, 75, 76, 75, 76, 75
    Widest   76 at any height, with a limit of 100

    Mark  Count  Piece              Stock     Length  Ends
    A         1  rail               40 tube      960  mitre 45°, mitre 45°
    B         1  rail               40 tube      880  square, square
    C         1  rail               40 tube      960  mitre 45°, mitre 45°
    D         2  upright            40 tube     1080  mitre 45°, mitre 45°
    E         9  upright            14 bar      1160  square, square with a finial
    F         1  brace /, in front  25 brace    1182  each a point, 48.1° at rail and 41.9° at upright
    G         6  S scroll, 75 wide  strip        338  square, square
    H         4  S scroll, 76 wide  strip        342  square, square

    Holes for 14 bar, to their centers from the left or bottom end
    A  122, 212, 301, 391, 480, 569, 659, 748, 838
    B  82, 172, 261, 351, 440, 529, 619, 708, 798

    Places, from the gate's bottom left to each piece's
    A  1040 up  0 across
    B   830 up  40 across
    C     0 up  0 across
    D     0 up  0, 920 across
    E    40 up  115, 205, 294, 384, 473, 562, 652, 741, 831 across
    F    40 up  40 across
    G   955 up  40, 219, 398, 487, 666, 845 across (the height is to its middle)
    H   955 up  129, 308, 576, 755 across (the height is to its middle)

    Welds    73 = mitres 4 + butt joints 11 + holes 18 + finials 9 + scroll sides 20 + brace ends 2 + brace crossings 9

    """
  expect run_on(garden, "--width 1000 --height 1200 --gap 80") == printed(sheet)
}

test "of two averages that are as near, the fewer copies are taken" with scenarios {
  sheet = """
    Gate     588 mm wide and 900 mm high, with the marked section 3 times
    Opening  619 = hinge 25 + uprights 108 + gaps 480 + latch 6
    Gaps     96, 96, 96, 96, 96
    Widest   96 at any height, with a limit of 100

    Mark  Count  Piece    Stock    Length  Ends
    A         2  rail     30 tube     588  mitre 45°, mitre 45°
    B         2  upright  30 tube     900  mitre 45°, mitre 45°
    C         4  upright  12 bar      840  square, square

    Places, from the gate's bottom left to each piece's
    A  870 up  0 across
    A    0 up  0 across
    B    0 up  0, 558 across
    C   30 up  126, 234, 342, 450 across

    Welds    12 = mitres 4 + butt joints 8

    """
  expect run_on(leaf_file(two_bars, light_shop()), "--width 619 --height 900 --gap 87")
    == printed(sheet)
}

test "the average gap counts short bars" with scenarios {
  sheet = """
    Gate     950 mm wide and 1000 mm high, with the marked section 8 times
    Opening  1000 = hinge 35 + uprights 284 + gaps 666 + latch 15
    Gaps     37, 37, 37, 37, 37, 37, 37, 37, 37, 37, 37, 37, 37, 37, 37, 37, 37, 37
    Widest   86 at any height, with a limit of 100, apart from 870 between horns or feet

    Mark  Count  Piece    Stock    Length  Ends
    A         1  rail     40 tube     870  square, square
    B         1  rail     12 bar      870  square, square
    C         1  rail     40 tube     950  mitre 45°, mitre 45°
    D         2  upright  40 tube    1000  mitre 45°, square
    E         9  upright  12 bar      860  square, square
    F         8  upright  12 bar      510  square, square with a finial

    Holes for 12 bar, to their centers from the left or bottom end
    B  43, 92, 141, 190, 239, 288, 337, 386, 435, 484, 533, 582, 631, 680, 729, 778, 827 (as wide as the stock: punch hot, or use deeper bar)

    Places, from the gate's bottom left to each piece's
    A  900 up  40 across
    B  450 up  40 across
    C    0 up  0 across
    D    0 up  0, 910 across
    E   40 up  77, 175, 273, 371, 469, 567, 665, 763, 861 across
    F   40 up  126, 224, 322, 420, 518, 616, 714, 812 across

    Welds    57 = mitres 2 + butt joints 30 + holes 17 + finials 8

    """
  expect run_on(dog_bars, "--width 1000 --height 1000 --gap 35") == printed(sheet)
}

test "each gap keeps a millimeter" with scenarios {
  sheet = """
    Gate     124 mm wide and 900 mm high, with the marked section 3 times
    Opening  155 = hinge 25 + uprights 108 + gaps 16 + latch 6
    Gaps     3, 3, 4, 3, 3
    Widest   4 at any height, with a limit of 100

    Mark  Count  Piece    Stock    Length  Ends
    A         2  rail     30 tube     124  mitre 45°, mitre 45°
    B         2  upright  30 tube     900  mitre 45°, mitre 45°
    C         4  upright  12 bar      840  square, square

    Places, from the gate's bottom left to each piece's
    A  870 up  0 across
    A    0 up  0 across
    B    0 up  0, 94 across
    C   30 up  33, 48, 64, 79 across

    Welds    12 = mitres 4 + butt joints 8

    """
  expect run_on(leaf_file(two_bars, light_shop()), "--width 155 --height 900 --gap 1")
    == printed(sheet)
}

test "a railing that's wider than the limit gets the widest gaps that keep it" with scenarios {
  expect run_on(garden, "--width 1000 --height 1200 --gap {each(110, 1_000_000)}")
    == printed(garden_sheet)
}

test "equal leaves match a railing" with scenarios {
  sheet = """
    Gate     a pair, 1200 mm high
    Left     1465 mm wide, with the marked section 13 times
    Right    1465 mm wide and mirrored, with the marked section 13 times
    Opening  3001 = hinges 60 + uprights 552 + gaps 2378 + meeting 11
    Gaps     left, from its hinge: 79, 80, 79, 79, 79, 80, 79, 79, 79, 80, 79, 79, 79, 80, 79
    Gaps     right, from its hinge: 79, 80, 79, 79, 79, 80, 79, 79, 79, 80, 79, 79, 79, 80, 79
    Widest   80 at any height, with a limit of 100

    Mark  Count  Piece              Stock     Length  Ends
    A         4  rail               40 tube     1385  square, square
    B         2  rail               40 tube     1465  mitre 45°, mitre 45°
    C         4  upright            40 tube     1200  mitre 45°, square
    D        28  upright            14 bar      1160  square, square with a finial
    E         1  brace /, in front  25 brace    1594  each a point, 60.3° at rail and 29.7° at upright
    F         1  brace \\, in front  25 brace    1594  each a point, 60.3° at rail and 29.7° at upright
    G        22  S scroll, 79 wide  strip        356  square, square
    H         8  S scroll, 80 wide  strip        360  square, square

    Holes for 14 bar, to their centers from the hinge or bottom end
    A  86, 180, 273, 366, 459, 553, 646, 739, 832, 926, 1019, 1112, 1205, 1299

    Places in the left leaf, from its bottom left to each piece's
    A  1040 up  40 across
    A   830 up  40 across
    B     0 up  0 across
    C     0 up  0, 1425 across
    D    40 up  119, 213, 306, 399, 492, 586, 679, 772, 865, 959, 1052, 1145, 1238, 1332 across
    E    40 up  40 across
    G   955 up  40, 227, 320, 413, 600, 693, 786, 973, 1066, 1159, 1346 across (the height is to its middle)
    H   955 up  133, 506, 879, 1252 across (the height is to its middle)

    Places in the right leaf, from its bottom right to each piece's
    A  1040 up  40 across
    A   830 up  40 across
    B     0 up  0 across
    C     0 up  0, 1425 across
    D    40 up  119, 213, 306, 399, 492, 586, 679, 772, 865, 959, 1052, 1145, 1238, 1332 across
    F    40 up  40 across
    G   955 up  40, 227, 320, 413, 600, 693, 786, 973, 1066, 1159, 1346 across (the height is to its middle)
    H   955 up  133, 506, 879, 1252 across (the height is to its middle)

    Welds    216 = mitres 4 + butt joints 36 + holes 56 + finials 28 + scroll sides 60 + brace ends 4 + brace crossings 28

    """
  expect run_on(drive, "--width 3001 --height 1200 --pair --gap 80") == printed(sheet)
}

test "unequal leaves match a railing by their average over both" with scenarios {
  sheet = """
    Gate     a pair, 1200 mm high
    Left     965 mm wide, with the marked section 7 times
    Right    1965 mm wide and mirrored, with the marked section 17 times
    Opening  3000 = hinges 60 + uprights 524 + gaps 2406 + meeting 10
    Gaps     left, from its hinge: 86, 86, 86, 86, 85, 86, 86, 86, 86
    Gaps     right, from its hinge: 86, 86, 86, 86, 86, 86, 86, 86, 86, 85, 86, 86, 86, 86, 86, 86, 86, 86, 86
    Widest   86 at any height, with a limit of 100

    Mark  Count  Piece              Stock     Length  Ends
    A         2  rail               40 tube      885  square, square
    B         1  rail               40 tube      965  mitre 45°, mitre 45°
    C         2  rail               40 tube     1885  square, square
    D         1  rail               40 tube     1965  mitre 45°, mitre 45°
    E         4  upright            40 tube     1200  mitre 45°, square
    F        26  upright            14 bar      1160  square, square with a finial
    G         1  brace /, in front  25 brace    1186  each a point, 48.2° at rail and 41.8° at upright
    H         1  brace \\, in front  25 brace    2043  each a point, 67.3° at rail and 22.7° at upright
    I        26  S scroll, 86 wide  strip        387  square, square
    J         2  S scroll, 85 wide  strip        383  square, square

    Holes for 14 bar, to their centers from the hinge or bottom end
    A  93, 193, 293, 393, 492, 592, 692, 792
    C  93, 193, 293, 393, 493, 593, 693, 793, 893, 992, 1092, 1192, 1292, 1392, 1492, 1592, 1692, 1792

    Places in the left leaf, from its bottom left to each piece's
    A  1040 up  40 across
    A   830 up  40 across
    B     0 up  0 across
    E     0 up  0, 925 across
    F    40 up  126, 226, 326, 426, 525, 625, 725, 825 across
    G    40 up  40 across
    I   955 up  40, 140, 240, 340, 539, 639, 739, 839 across (the height is to its middle)
    J   955 up  440 across (the height is to its middle)

    Places in the right leaf, from its bottom right to each piece's
    C  1040 up  40 across
    C   830 up  40 across
    D     0 up  0 across
    E     0 up  0, 1925 across
    F    40 up  126, 226, 326, 426, 526, 626, 726, 826, 926, 1025, 1125, 1225, 1325, 1425, 1525, 1625, 1725, 1825 across
    H    40 up  40 across
    I   955 up  40, 140, 240, 340, 440, 540, 640, 740, 840, 1039, 1139, 1239, 1339, 1439, 1539, 1639, 1739, 1839 across (the height is to its middle)
    J   955 up  940 across (the height is to its middle)

    Welds    202 = mitres 4 + butt joints 34 + holes 52 + finials 26 + scroll sides 56 + brace ends 4 + brace crossings 26

    """
  expect run_on(drive, "--width 3000 --height 1200 --pair --left 1000 --gap 85") == printed(sheet)
}
