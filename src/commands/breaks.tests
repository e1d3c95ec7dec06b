// An upright may have a break, unless that's open to the gate's side.
import server/scenarios
import ../main { leaf_file, printed, refused, run_on }

pub const broken_edge = "an outermost upright has to be one piece, and this one has a break"
pub const open_break = "this upright has a break that's open to the gate's side"

test "a row that has lost its last H is refused" with scenarios {
  rows: List<Str> = [
    "*=T=T=*",
    "H | | H",
    "H | | H",
    "H | |",
    "H | | H",
    "H | | H",
    "*=T=T=*",
    "  [ ]",
  ]
  expect run_on(leaf_file(rows), "--width 1000 --height 1200")
    == refused("line 10, column 7: {broken_edge}")
}

test "a break in a stile is refused even if rails frame it" with scenarios {
  rows: List<Str> = [
    "*=T=T=*",
    "H | | H",
    "*=+=+=T",
    "  | | H",
    "  | | H",
    "*=+=+=T",
    "H | | H",
    "*=T=T=*",
    "  [ ]",
  ]
  expect run_on(leaf_file(rows), "--width 1000 --height 1200")
    == refused("line 10, column 1: {broken_edge}")
}

test "a break above a stepped gate's short stile is refused" with scenarios {
  rows: List<Str> = [
    "*=T=T=*",
    "H | | |",
    "H | |",
    "H | |",
    "H | | |",
    "H | | T=*  300 up",
    "H | | | H",
    "*=T=T=T=*",
    "  [ ]",
  ]
  expect run_on(leaf_file(rows), "--width 1000 --height 1200")
    == refused("line 9, column 7: {open_break}")
}

test "a break that's open for only half its height is refused, in a pair" with scenarios {
  rows: List<Str> = [
    "  *=T=T=*",
    "  | | | H",
    "H   | | H",
    "H | | | H",
    "*=T=T=T=*",
    "    [ ]",
  ]
  expect run_on(leaf_file(rows), "--width 2000 --height 1200 --pair")
    == refused("line 9, column 3: {open_break}")
}

test "a stepped gate with a break in an inner bar is accepted" with scenarios {
  rows: List<Str> = [
    "*=T=T=*",
    "H | | H",
    "H | | H",
    "H   | H",
    "H | | H",
    "H | | T=*",
    "H | | H H",
    "*=T=T=T=*",
  ]
  sheet = """
    Gate     300 mm wide and 700 mm high
    Opening  340 = hinge 30 + uprights 148 + gaps 152 + latch 10
    Gaps     38, 38, 38, 38
    Widest   90 at any height, with a limit of 100

    Mark  Count  Piece    Stock    Length  Ends
    A         1  rail     40 tube     222  mitre 45°, mitre 45°
    B         1  rail     40 tube      78  square, mitre 45°
    C         1  rail     40 tube     300  mitre 45°, mitre 45°
    D         1  upright  40 tube     700  mitre 45°, mitre 45°
    E         1  upright  14 bar      166  square, square
    F         1  upright  14 bar      289  square, square
    G         1  upright  14 bar      620  square, square
    H         1  upright  40 tube     660  square, mitre 45°
    I         1  upright  40 tube     246  mitre 45°, mitre 45°

    Places, from the gate's bottom left to each piece's
    A  660 up  0 across
    B  206 up  222 across
    C    0 up  0 across
    D    0 up  0 across
    E  494 up  78 across
    F   40 up  78 across
    G   40 up  130 across
    H   40 up  182 across
    I    0 up  260 across

    Welds    11 = mitres 5 + butt joints 6

    """
  expect run_on(leaf_file(rows), "--width 340 --height 700") == printed(sheet)
}

test "a break that a short stile just covers is measured as a gap" with scenarios {
  rows: List<Str> = [
    "*=T=T=*",
    "H | | |",
    "H | | | H",
    "H | |   H",
    "H | | | H",
    "*=T=T=T=*",
    "  [ ]",
  ]
  sheet = """
    Gate     560 mm wide and 1200 mm high, with the marked section 6 times
    Opening  600 = hinge 30 + uprights 192 + gaps 368 + latch 10
    Gaps     41, 41, 41, 41, 40, 41, 41, 41, 41
    Widest   96 at any height, with a limit of 100

    Mark  Count  Piece    Stock    Length  Ends
    A         1  rail     40 tube     479  mitre 45°, mitre 19.3°
    B         1  rail     40 tube     560  mitre 45°, mitre 45°
    C         1  upright  40 tube    1200  mitre 45°, mitre 45°
    D         7  upright  14 bar     1120  square, square
    E         1  upright  14 bar      488  square, mitre 70.7°
    F         1  upright  14 bar      224  square, square
    G         1  upright  40 tube     712  mitre 45°, square

    Places, from the gate's bottom left to each piece's
    A  1160 up  0 across
    B     0 up  0 across
    C     0 up  0 across
    D    40 up  81, 136, 191, 246, 300, 355, 410 across
    E   712 up  465 across
    F    40 up  465 across
    G     0 up  520 across

    Welds    19 = mitres 4 + butt joints 15

    """
  expect run_on(leaf_file(rows), "--width 600 --height 1200") == printed(sheet)
}
