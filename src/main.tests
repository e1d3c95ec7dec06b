// These tests run the real main on a simulated machine.
import server/scenarios { CommandResult, run_command, start_command }
import ./samples { braced_bay, dog_bars, drive, garden, no_section, refusal, shop_lines, two_bars }

// Runs the scene on a machine that has this text in a file called leaf.
fn with_leaf(file: Str, scene: fn()) {
  scenarios.run(main, autostart: false, files: [("leaf", file)], scene)
}

fn run_on(file: Str, options: Str) -> CommandResult {
  var answer = CommandResult {}
  with_leaf(file, () => { answer = run_command("leaf {options}") })
  answer
}

fn printed(sheet: Str) -> CommandResult { CommandResult { stdout: sheet } }

fn refused(why: Str) -> CommandResult {
  CommandResult { exit_code: 1, stderr: "ironbars: leaf: {why}\n" }
}

fn misused(why: Str) -> CommandResult {
  CommandResult { exit_code: 2, stderr: "ironbars: {why} (see --help)\n" }
}

// The drawing's first row is on line 7 of the file.
fn leaf_file(rows: [Str], shop: Str = shop_lines()) -> Text { "{shop}{rows.join("\n")}\n" }

const wicket: Text = leaf_file([
  "  |",
  "*=+=T=* 100 down",
  "H | | H",
  "T=+=T=T 300 up",
  "H | | H",
  "*=T=T=*",
])

const wicket_sheet = """
  Gate     406 mm wide and 1000 mm high
  Opening  446 = hinge 30 + uprights 108 + gaps 298 + latch 10
  Gaps     99, 100, 99
  Widest   100 at any height, with a limit of 100

  Mark  Count  Piece    Stock    Length  Ends
  A         1  rail     40 tube     406  mitre 45°, mitre 45°
  B         1  rail     40 tube     326  square, square
  C         1  rail     40 tube     406  mitre 45°, mitre 45°
  D         2  upright  40 tube     900  mitre 45°, mitre 45°
  E         1  upright  14 bar      960  square, square
  F         1  upright  14 bar      520  square, square
  G         1  upright  14 bar      260  square, square

  Holes for 14 bar, to their centers from the left or bottom end
  A  146
  B  106

  Places, from the gate's bottom left to each piece's
  A  860 up  0 across
  B  300 up  40 across
  C    0 up  0 across
  D    0 up  0, 366 across
  E   40 up  139 across
  F  340 up  253 across
  G   40 up  253 across

  Welds    13 = mitres 4 + butt joints 7 + holes 2

  """

const garden_sheet = """
  Gate     960 mm wide and 1200 mm high, with the marked section 6 times
  Opening  1000 = hinge 30 + uprights 178 + gaps 782 + latch 10
  Gaps     98, 98, 97, 98, 98, 98, 97, 98
  Widest   98 at any height, with a limit of 100

  Mark  Count  Piece              Stock     Length  Ends
  A         1  rail               40 tube      960  mitre 45°, mitre 45°
  B         1  rail               40 tube      880  square, square
  C         1  rail               40 tube      960  mitre 45°, mitre 45°
  D         2  upright            40 tube     1080  mitre 45°, mitre 45°
  E         7  upright            14 bar      1160  square, square with a finial
  F         1  brace /, in front  25 brace    1182  each a point, 48.1° at rail and 41.9° at upright
  G         6  S scroll, 98 wide  strip        441  square, square
  H         2  S scroll, 97 wide  strip        437  square, square

  Holes for 14 bar, to their centers from the left or bottom end
  A  145, 257, 368, 480, 592, 704, 815
  B  105, 217, 328, 440, 552, 664, 775

  Places, from the gate's bottom left to each piece's
  A  1040 up  0 across
  B   830 up  40 across
  C     0 up  0 across
  D     0 up  0, 920 across
  E    40 up  138, 250, 361, 473, 585, 697, 808 across
  F    40 up  40 across
  G   955 up  40, 152, 375, 487, 599, 822 across (the height is to its middle)
  H   955 up  264, 711 across (the height is to its middle)

  Welds    59 = mitres 4 + butt joints 9 + holes 14 + finials 7 + scroll sides 16 + brace ends 2 + brace crossings 7

  """

test "the sheet for a small gate" with scenarios {
  expect run_on(wicket, "--width 446 --height 1000") == printed(wicket_sheet)
}

test "the README's example" with scenarios {
  expect run_on(garden, "--width 1000 --height 1200") == printed(garden_sheet)
}

test "a gate that can't be built exits with 1, and prints no list" with scenarios {
  expect run_on(wicket, "--width 100 --height 1000")
    == refused("the gate needs an opening of at least 151 mm")
}

test "a bad command line or a missing file exits with 2" with scenarios {
  with_leaf(wicket, () => {
    expect run_command("x --width 446 --height 1000")
      == CommandResult { exit_code: 2, stderr: "ironbars: \"x\": no such file or folder\n" }
  })

  expect run_on(wicket, "--width 0 --height 1000") == misused("--width must be 1 to 1000000")
  expect run_on(wicket, "--width 446").exit_code == 2
}

test "the help says how each size is measured" with scenarios {
  help = """
    usage: ironbars [options] FILE
    Fits a gate drawing to an opening, and lists every piece to cut and weld.
      --width MM   the opening, from post to post (1 to 1000000) (required)
      --height MM  the gate from bottom to top, without its finials (1 to 1000000) (required)
      --pair       make two leaves: the drawing, and its mirror image
      --left MM    with --pair, make unequal leaves, the left about this wide (1 to 1000000)
      --gap MM     make the average gap as near to this as max-gap allows (1 to 1000000)
      -h, --help

    """
  with_leaf(wicket, () => { expect run_command("--help") == printed(help) })
}

test "output that's lost exits with 3" with scenarios {
  with_leaf(wicket, () => {
    process = start_command("leaf --width 446 --height 1000")
    process.close_output()
    expect process.wait_for_exit(1m) == 3
  })
}

test "a row that has lost its last H is refused" with scenarios {
  rows: List<Str> = [
    "*=T=T=*",
    "H | | H",
    "H | | H",
    "H | |",
    "H | | H",
    "H | | H",
    "*=T=T=*",
    "  [ ]",
  ]
  expect run_on(leaf_file(rows), "--width 1000 --height 1200") == refused(
    "line 10, column 7: an outermost upright has to be one piece, and this one has a break"
  )
}

test "a break in a stile is refused even if rails frame it" with scenarios {
  rows: List<Str> = [
    "*=T=T=*",
    "H | | H",
    "*=+=+=T",
    "  | | H",
    "  | | H",
    "*=+=+=T",
    "H | | H",
    "*=T=T=*",
    "  [ ]",
  ]
  expect run_on(leaf_file(rows), "--width 1000 --height 1200") == refused(
    "line 10, column 1: an outermost upright has to be one piece, and this one has a break"
  )
}

test "a stepped gate with a break in an inner bar is accepted" with scenarios {
  rows: List<Str> = [
    "*=T=T=*",
    "H | | H",
    "H | | H",
    "H   | H",
    "H | | H",
    "H | | T=*",
    "H | | H H",
    "*=T=T=T=*",
  ]
  sheet = """
    Gate     300 mm wide and 700 mm high
    Opening  340 = hinge 30 + uprights 148 + gaps 152 + latch 10
    Gaps     38, 38, 38, 38
    Widest   90 at any height, with a limit of 100

    Mark  Count  Piece    Stock    Length  Ends
    A         1  rail     40 tube     222  mitre 45°, mitre 45°
    B         1  rail     40 tube      78  square, mitre 45°
    C         1  rail     40 tube     300  mitre 45°, mitre 45°
    D         1  upright  40 tube     700  mitre 45°, mitre 45°
    E         1  upright  14 bar      166  square, square
    F         1  upright  14 bar      289  square, square
    G         1  upright  14 bar      620  square, square
    H         1  upright  40 tube     660  square, mitre 45°
    I         1  upright  40 tube     246  mitre 45°, mitre 45°

    Places, from the gate's bottom left to each piece's
    A  660 up  0 across
    B  206 up  222 across
    C    0 up  0 across
    D    0 up  0 across
    E  494 up  78 across
    F   40 up  78 across
    G   40 up  130 across
    H   40 up  182 across
    I    0 up  260 across

    Welds    11 = mitres 5 + butt joints 6

    """
  expect run_on(leaf_file(rows), "--width 340 --height 700") == printed(sheet)
}

const open_break = "this upright has a break that's open to the gate's side"

test "a break above a stepped gate's short stile is refused" with scenarios {
  rows: List<Str> = [
    "*=T=T=*",
    "H | | |",
    "H | |",
    "H | |",
    "H | | |",
    "H | | T=*  300 up",
    "H | | | H",
    "*=T=T=T=*",
    "  [ ]",
  ]
  expect run_on(leaf_file(rows), "--width 1000 --height 1200")
    == refused("line 9, column 7: {open_break}")
}

test "so is one that's open for only half its height, in a pair" with scenarios {
  rows: List<Str> = [
    "  *=T=T=*",
    "  | | | H",
    "H   | | H",
    "H | | | H",
    "*=T=T=T=*",
    "    [ ]",
  ]
  expect run_on(leaf_file(rows), "--width 2000 --height 1200 --pair")
    == refused("line 9, column 3: {open_break}")
}

test "a break that a short stile just covers is measured as a gap" with scenarios {
  rows: List<Str> = [
    "*=T=T=*",
    "H | | |",
    "H | | | H",
    "H | |   H",
    "H | | | H",
    "*=T=T=T=*",
    "  [ ]",
  ]
  sheet = """
    Gate     560 mm wide and 1200 mm high, with the marked section 6 times
    Opening  600 = hinge 30 + uprights 192 + gaps 368 + latch 10
    Gaps     41, 41, 41, 41, 40, 41, 41, 41, 41
    Widest   96 at any height, with a limit of 100

    Mark  Count  Piece    Stock    Length  Ends
    A         1  rail     40 tube     479  mitre 45°, mitre 19.3°
    B         1  rail     40 tube     560  mitre 45°, mitre 45°
    C         1  upright  40 tube    1200  mitre 45°, mitre 45°
    D         7  upright  14 bar     1120  square, square
    E         1  upright  14 bar      488  square, mitre 70.7°
    F         1  upright  14 bar      224  square, square
    G         1  upright  40 tube     712  mitre 45°, square

    Places, from the gate's bottom left to each piece's
    A  1160 up  0 across
    B     0 up  0 across
    C     0 up  0 across
    D    40 up  81, 136, 191, 246, 300, 355, 410 across
    E   712 up  465 across
    F    40 up  465 across
    G     0 up  520 across

    Welds    19 = mitres 4 + butt joints 15

    """
  expect run_on(leaf_file(rows), "--width 600 --height 1200") == printed(sheet)
}

test "a brace on thin bars can't end in thin corners" with scenarios {
  rows: List<Str> = [
    "*=T=T=T=T=*",
    "H | | | | H",
    "T-+-+-+-+-T",
    "H | | |/| H",
    "H | | | | H",
    "H | |/| | H",
    "H | | | | H",
    "H |/| | | H",
    "T-+-+-+-+-T",
    "H | | | | H",
    "*=T=T=T=T=*",
    "    [ ]",
  ]
  expect run_on(leaf_file(rows), "--width 1000 --height 1200") == refused(
    "line 9, column 9: the brace from this corner lies on thin bars, so it needs tube at each end"
  )
}

test "nor can just one of its ends" with scenarios {
  rows: List<Str> = [
    `*=T=T=T=*`,
    `H |\| | H`,
    `H | | | H`,
    `H | |\| H`,
    `T-+-+-+-T`,
    `H | | | H`,
    `*=T=T=T=*`,
  ]
  expect run_on(leaf_file(rows), "--width 500 --height 900") == refused(
    "line 7, column 3: the brace from this corner lies on thin bars, so it needs tube at each end"
  )
}

test "a brace needs only one tube at each end, and holes in a thin rail get a note" with scenarios {
  rows: List<Str> = [
    "*=T=T=T=*",
    "H |/| | H",
    "H | | | H",
    "H/| | | H",
    "T-+-+-+-T",
    "H | | | H",
    "*=T=T=T=*",
  ]
  sheet = """
    Gate     460 mm wide and 900 mm high
    Opening  500 = hinge 30 + uprights 122 + gaps 338 + latch 10
    Gaps     85, 84, 85, 84
    Widest   85 at any height, with a limit of 100

    Mark  Count  Piece              Stock     Length  Ends
    A         2  rail               40 tube      460  mitre 45°, mitre 45°
    B         1  rail               14 bar       380  square, square
    C         2  upright            40 tube      900  mitre 45°, mitre 45°
    D         3  upright            14 bar       820  square, square
    E         1  brace /, in front  25 brace     567  each a point, 18.8° at rail and 71.2° at upright

    Holes for 14 bar, to their centers from the left or bottom end
    B  92, 190, 289 (as wide as the stock: punch hot, or use deeper bar)

    Places, from the gate's bottom left to each piece's
    A  860 up  0 across
    A    0 up  0 across
    B  309 up  40 across
    C    0 up  0, 420 across
    D   40 up  125, 223, 322 across
    E  323 up  40 across

    Welds    18 = mitres 4 + butt joints 8 + holes 3 + brace ends 2 + brace crossings 1

    """
  expect run_on(leaf_file(rows), "--width 500 --height 900") == printed(sheet)
}

test "a brace with no upright in its panel may end in thin corners" with scenarios {
  rows: List<Str> = [
    "*==T==T==*",
    "H  |  |  H",
    "T--+--+--T  150 down",
    "H  | /|  H",
    "H  |/ |  H",
    "T--+--+--T  270 down",
    "H  |  |  H",
    "*==T==T==*",
    "   [  ]",
  ]
  sheet = """
    Gate     560 mm wide and 900 mm high, with the marked section 3 times
    Opening  600 = hinge 30 + uprights 136 + gaps 424 + latch 10
    Gaps     85, 85, 84, 85, 85
    Widest   85 at any height, with a limit of 100

    Mark  Count  Piece              Stock     Length  Ends
    A         2  rail               40 tube      560  mitre 45°, mitre 45°
    B         2  rail               14 bar       480  square, square
    C         2  upright            40 tube      900  mitre 45°, mitre 45°
    D         4  upright            14 bar       820  square, square
    E         2  brace /, in front  25 brace     135  each a point, 38.7° at rail and 51.3° at upright
    F         1  brace /, in front  25 brace     135  each a point, 38.4° at rail and 51.6° at upright

    Holes for 14 bar, to their centers from the left or bottom end
    B  92, 191, 289, 388 (as wide as the stock: punch hot, or use deeper bar)

    Places, from the gate's bottom left to each piece's
    A  860 up  0 across
    A    0 up  0 across
    B  736 up  40 across
    B  616 up  40 across
    C    0 up  0, 520 across
    D   40 up  125, 224, 322, 421 across
    E  630 up  139, 336 across
    F  630 up  238 across

    Welds    30 = mitres 4 + butt joints 12 + holes 8 + brace ends 6

    """
  expect run_on(leaf_file(rows), "--width 600 --height 900") == printed(sheet)
}

test "a brace is welded to a short bar if it's over any of its tip" with scenarios {
  (tip, welds) = each(
    (516, "7 = mitres 4 + butt joints 1 + brace ends 2"),
    (517, "8 = mitres 4 + butt joints 1 + brace ends 2 + brace crossings 1"),
    (590, "8 = mitres 4 + butt joints 1 + brace ends 2 + brace crossings 1"),
  )

  rows: List<Str> = [
    "*=====*",
    "H    /H",
    "H   / H",
    "H  |  H  {tip} up",
    "H /|  H",
    "H/ |  H",
    "*==T==*",
  ]
  sheet = """
    Gate     174 mm wide and 1200 mm high
    Opening  214 = hinge 30 + uprights 94 + gaps 80 + latch 10
    Gaps     40, 40
    Widest   94 at any height, with a limit of 110

    Mark  Count  Piece              Stock     Length  Ends
    A         2  rail               40 tube      174  mitre 45°, mitre 45°
    B         2  upright            40 tube     1200  mitre 45°, mitre 45°
    C         1  upright            14 bar       {tip - 40}  square, square
    D         1  brace /, in front  25 brace    1123  each a point, 4.8° at rail and 85.2° at upright

    Places, from the gate's bottom left to each piece's
    A  1160 up  0 across
    A     0 up  0 across
    B     0 up  0, 134 across
    C    40 up  80 across
    D    40 up  40 across

    Welds    {welds}

    """
  expect run_on(leaf_file(rows, shop_lines(max_gap: 110)), "--width 214 --height 1200")
    == printed(sheet)
}

test "and if it just touches a corner, in each leaf of a pair" with scenarios {
  rows: List<Str> = [
    `*==T==*`,
    `H\ |  H`,
    `H \|  H`,
    `H  |  H  688 up`,
    `H   \ H`,
    `H    \H`,
    `*=====*`,
  ]
  sheet = """
    Gate     a pair, 1208 mm high
    Left     174 mm wide
    Right    174 mm wide and mirrored
    Opening  418 = hinges 60 + uprights 188 + gaps 160 + meeting 10
    Gaps     left, from its hinge: 40, 40
    Gaps     right, from its hinge: 40, 40
    Widest   94 at any height, with a limit of 110

    Mark  Count  Piece            Stock     Length  Ends
    A         4  rail             40 tube      174  mitre 45°, mitre 45°
    B         4  upright          40 tube     1208  mitre 45°, mitre 45°
    C         2  upright          14 bar       480  square, square
    D         1  brace \\, behind  25 brace    1131  each a point, 4.8° at rail and 85.2° at upright
    E         1  brace /, behind  25 brace    1131  each a point, 4.8° at rail and 85.2° at upright

    Places in the left leaf, from its bottom left to each piece's
    A  1168 up  0 across
    A     0 up  0 across
    B     0 up  0, 134 across
    C   688 up  80 across
    D    40 up  40 across

    Places in the right leaf, from its bottom right to each piece's
    A  1168 up  0 across
    A     0 up  0 across
    B     0 up  0, 134 across
    C   688 up  80 across
    E    40 up  40 across

    Welds    16 = mitres 8 + butt joints 2 + brace ends 4 + brace crossings 2

    """
  expect run_on(leaf_file(rows, shop_lines(max_gap: 110)), "--width 418 --height 1208 --pair")
    == printed(sheet)
}

test "a hole in an upright tube gets no note" with scenarios {
  rows: List<Str> = [
    "*=T=T=T=*",
    "H | H | H",
    "T-T-+-T-T",
    "H | H | H",
    "*=T=T=T=*",
  ]
  sheet = """
    Gate     460 mm wide and 900 mm high
    Opening  500 = hinge 30 + uprights 148 + gaps 312 + latch 10
    Gaps     78, 78, 78, 78
    Widest   78 at any height, with a limit of 100

    Mark  Count  Piece    Stock    Length  Ends
    A         2  rail     40 tube     460  mitre 45°, mitre 45°
    B         1  rail     14 bar      380  square, square
    C         2  upright  40 tube     900  mitre 45°, mitre 45°
    D         4  upright  14 bar      403  square, square
    E         1  upright  40 tube     820  square, square

    Holes for 14 bar, to their centers from the left or bottom end
    E  410

    Places, from the gate's bottom left to each piece's
    A  860 up  0 across
    A    0 up  0 across
    B  443 up  40 across
    C    0 up  0, 420 across
    D  457 up  118, 328 across
    D   40 up  118, 328 across
    E   40 up  210 across

    Welds    17 = mitres 4 + butt joints 12 + holes 1

    """
  expect run_on(leaf_file(rows), "--width 500 --height 900") == printed(sheet)
}

fn light_shop(latch: Int = 6) -> Text {
  shop_lines(tube: 30, bar: 12, brace: 20, hinge: 25, latch: latch)
}

const braced: List<Str> = [
  `*=T=T=*`,
  `H\| | H`,
  `H | | H`,
  `H |\| H`,
  `H | | H`,
  `H | |\H`,
  `*=T=T=*`,
]

test "one sheet covers two equal leaves" with scenarios {
  sheet = """
    Gate     a pair, 1200 mm high
    Left     1465 mm wide, with the marked section 11 times
    Right    1465 mm wide and mirrored, with the marked section 11 times
    Opening  3000 = hinges 60 + uprights 496 + gaps 2434 + meeting 10
    Gaps     left, from its hinge: 94, 93, 94, 93, 94, 94, 93, 94, 94, 93, 94, 93, 94
    Gaps     right, from its hinge: 94, 93, 94, 93, 94, 94, 93, 94, 94, 93, 94, 93, 94
    Widest   94 at any height, with a limit of 100

    Mark  Count  Piece              Stock     Length  Ends
    A         4  rail               40 tube     1385  square, square
    B         2  rail               40 tube     1465  mitre 45°, mitre 45°
    C         4  upright            40 tube     1200  mitre 45°, square
    D        24  upright            14 bar      1160  square, square with a finial
    E         1  brace /, in front  25 brace    1594  each a point, 60.3° at rail and 29.7° at upright
    F         1  brace \\, in front  25 brace    1594  each a point, 60.3° at rail and 29.7° at upright
    G        16  S scroll, 94 wide  strip        423  square, square
    H        10  S scroll, 93 wide  strip        419  square, square

    Holes for 14 bar, to their centers from the hinge or bottom end
    A  101, 208, 316, 423, 531, 639, 746, 854, 962, 1069, 1177, 1284

    Places in the left leaf, from its bottom left to each piece's
    A  1040 up  40 across
    A   830 up  40 across
    B     0 up  0 across
    C     0 up  0, 1425 across
    D    40 up  134, 241, 349, 456, 564, 672, 779, 887, 995, 1102, 1210, 1317 across
    E    40 up  40 across
    G   955 up  40, 255, 470, 578, 793, 901, 1116, 1331 across (the height is to its middle)
    H   955 up  148, 363, 686, 1009, 1224 across (the height is to its middle)

    Places in the right leaf, from its bottom right to each piece's
    A  1040 up  40 across
    A   830 up  40 across
    B     0 up  0 across
    C     0 up  0, 1425 across
    D    40 up  134, 241, 349, 456, 564, 672, 779, 887, 995, 1102, 1210, 1317 across
    F    40 up  40 across
    G   955 up  40, 255, 470, 578, 793, 901, 1116, 1331 across (the height is to its middle)
    H   955 up  148, 363, 686, 1009, 1224 across (the height is to its middle)

    Welds    188 = mitres 4 + butt joints 32 + holes 48 + finials 24 + scroll sides 52 + brace ends 4 + brace crossings 24

    """
  expect run_on(drive, "--width 3000 --height 1200 --pair") == printed(sheet)
}

test "a mirrored brace stays behind, and the meeting takes the odd millimeter" with scenarios {
  sheet = """
    Gate     a pair, 900 mm high
    Left     382 mm wide
    Right    382 mm wide and mirrored
    Opening  821 = hinges 50 + uprights 168 + gaps 596 + meeting 7
    Gaps     left, from its hinge: 99, 100, 99
    Gaps     right, from its hinge: 99, 100, 99
    Widest   100 at any height, with a limit of 100

    Mark  Count  Piece            Stock     Length  Ends
    A         4  rail             30 tube      382  mitre 45°, mitre 45°
    B         4  upright          30 tube      900  mitre 45°, mitre 45°
    C         4  upright          12 bar       840  square, square
    D         1  brace \\, behind  20 brace     899  each a point, 21° at rail and 69° at upright
    E         1  brace /, behind  20 brace     899  each a point, 21° at rail and 69° at upright

    Places in the left leaf, from its bottom left to each piece's
    A  870 up  0 across
    A    0 up  0 across
    B    0 up  0, 352 across
    C   30 up  129, 241 across
    D   30 up  30 across

    Places in the right leaf, from its bottom right to each piece's
    A  870 up  0 across
    A    0 up  0 across
    B    0 up  0, 352 across
    C   30 up  129, 241 across
    E   30 up  30 across

    Welds    24 = mitres 8 + butt joints 8 + brace ends 4 + brace crossings 4

    """
  expect run_on(leaf_file(braced, light_shop()), "--width 821 --height 900 --pair")
    == printed(sheet)
}

test "a pair's widest gap and its note on horns cover the meeting" with scenarios {
  // It has a horn at the hinge, and a step down to the latch.
  rows: List<Str> = [
    "H",
    "T=T=*    100 down",
    "H | H",
    "T=+=T=*  500 up",
    "H | H H",
    "*=T=T=*",
  ]
  stepped = leaf_file(rows, shop_lines(bar: 12, max_gap: 300, hinge: 25, latch: 8))
  sheet = """
    Gate     a pair, 1100 mm high
    Left     431 mm wide
    Right    431 mm wide and mirrored
    Opening  920 = hinges 50 + uprights 264 + gaps 598 + meeting 8
    Gaps     left, from its hinge: 100, 99, 100
    Gaps     right, from its hinge: 100, 99, 100
    Widest   288 at any height, with a limit of 300, apart from 790 between horns or feet

    Mark  Count  Piece    Stock    Length  Ends
    A         2  rail     40 tube     251  square, mitre 45°
    B         2  rail     40 tube     211  square, square
    C         2  rail     40 tube     140  square, mitre 45°
    D         2  rail     40 tube     431  mitre 45°, mitre 45°
    E         2  upright  40 tube    1100  mitre 45°, square
    F         2  upright  12 bar      920  square, square
    G         2  upright  40 tube     960  square, mitre 45°
    H         2  upright  40 tube     540  mitre 45°, mitre 45°

    Holes for 12 bar, to their centers from the hinge or bottom end
    B  106

    Places in the left leaf, from its bottom left to each piece's
    A  960 up  40 across
    B  500 up  40 across
    C  500 up  291 across
    D    0 up  0 across
    E    0 up  0 across
    F   40 up  140 across
    G   40 up  251 across
    H    0 up  391 across

    Places in the right leaf, from its bottom right to each piece's
    A  960 up  40 across
    B  500 up  40 across
    C  500 up  291 across
    D    0 up  0 across
    E    0 up  0 across
    F   40 up  140 across
    G   40 up  251 across
    H    0 up  391 across

    Welds    24 = mitres 8 + butt joints 14 + holes 2

    """
  expect run_on(stepped, "--width 920 --height 1100 --pair") == printed(sheet)
}

test "spears that leave too much across the meeting are refused" with scenarios {
  expect run_on(garden, "--width 3000 --height 1200 --pair")
    == refused("line 12, column 13: the gap across the meeting would be 278 mm, and max-gap is 100")
}

test "so is a meeting that only its odd millimeter takes over the limit" with scenarios {
  expect run_on(leaf_file(braced, light_shop(latch: 100)), "--width 915 --height 900 --pair")
    == refused("line 7, column 7: the gap across the meeting would be 101 mm, and max-gap is 100")
}

test "unequal leaves have matching gaps" with scenarios {
  sheet = """
    Gate     a pair, 1200 mm high
    Left     961 mm wide, with the marked section 6 times
    Right    1969 mm wide and mirrored, with the marked section 15 times
    Opening  3000 = hinges 60 + uprights 482 + gaps 2448 + meeting 10
    Gaps     left, from its hinge: 98, 98, 98, 98, 97, 98, 98, 98
    Gaps     right, from its hinge: 98, 98, 98, 98, 98, 98, 98, 98, 97, 98, 98, 98, 98, 98, 98, 98, 98
    Widest   98 at any height, with a limit of 100

    Mark  Count  Piece              Stock     Length  Ends
    A         2  rail               40 tube      881  square, square
    B         1  rail               40 tube      961  mitre 45°, mitre 45°
    C         2  rail               40 tube     1889  square, square
    D         1  rail               40 tube     1969  mitre 45°, mitre 45°
    E         4  upright            40 tube     1200  mitre 45°, square
    F        23  upright            14 bar      1160  square, square with a finial
    G         1  brace /, in front  25 brace    1183  each a point, 48.1° at rail and 41.9° at upright
    H         1  brace \\, in front  25 brace    2047  each a point, 67.3° at rail and 22.7° at upright
    I        23  S scroll, 98 wide  strip        441  square, square
    J         2  S scroll, 97 wide  strip        437  square, square

    Holes for 14 bar, to their centers from the hinge or bottom end
    A  105, 217, 329, 441, 552, 664, 776
    C  105, 217, 329, 441, 553, 665, 777, 889, 1000, 1112, 1224, 1336, 1448, 1560, 1672, 1784

    Places in the left leaf, from its bottom left to each piece's
    A  1040 up  40 across
    A   830 up  40 across
    B     0 up  0 across
    E     0 up  0, 921 across
    F    40 up  138, 250, 362, 474, 585, 697, 809 across
    G    40 up  40 across
    I   955 up  40, 152, 264, 376, 599, 711, 823 across (the height is to its middle)
    J   955 up  488 across (the height is to its middle)

    Places in the right leaf, from its bottom right to each piece's
    C  1040 up  40 across
    C   830 up  40 across
    D     0 up  0 across
    E     0 up  0, 1929 across
    F    40 up  138, 250, 362, 474, 586, 698, 810, 922, 1033, 1145, 1257, 1369, 1481, 1593, 1705, 1817 across
    H    40 up  40 across
    I   955 up  40, 152, 264, 376, 488, 600, 712, 824, 1047, 1159, 1271, 1383, 1495, 1607, 1719, 1831 across (the height is to its middle)
    J   955 up  936 across (the height is to its middle)

    Welds    181 = mitres 4 + butt joints 31 + holes 46 + finials 23 + scroll sides 50 + brace ends 4 + brace crossings 23

    """
  expect run_on(drive, "--width 3000 --height 1200 --pair --left 1000") == printed(sheet)
}

test "of two splits that are as near, the narrower left leaf is taken" with scenarios {
  sheet = """
    Gate     a pair, 1000 mm high
    Left     1158 mm wide, with the marked section 9 times
    Right    1157 mm wide and mirrored, with the marked section 9 times
    Opening  2400 = hinges 70 + uprights 616 + gaps 1699 + meeting 15
    Gaps     left, from its hinge: 43, 42, 43, 42, 43, 42, 43, 42, 43, 42, 43, 42, 43, 42, 43, 42, 43, 42, 43, 42
    Gaps     right, from its hinge: 42, 43, 42, 43, 42, 43, 42, 43, 42, 43, 42, 42, 43, 42, 43, 42, 43, 42, 43, 42
    Widest   97 at any height, with a limit of 100, apart from 1078 between horns or feet

    Mark  Count  Piece    Stock    Length  Ends
    A         1  rail     40 tube    1078  square, square
    B         1  rail     12 bar     1078  square, square
    C         1  rail     40 tube    1158  mitre 45°, mitre 45°
    D         1  rail     40 tube    1077  square, square
    E         1  rail     12 bar     1077  square, square
    F         1  rail     40 tube    1157  mitre 45°, mitre 45°
    G         4  upright  40 tube    1000  mitre 45°, square
    H        20  upright  12 bar      860  square, square
    I        18  upright  12 bar      510  square, square with a finial

    Holes for 12 bar, to their centers from the hinge or bottom end
    B  49, 103, 158, 212, 267, 321, 376, 430, 485, 539, 594, 648, 703, 757, 812, 866, 921, 975, 1030 (as wide as the stock: punch hot, or use deeper bar)
    E  48, 103, 157, 212, 266, 321, 375, 430, 484, 539, 593, 647, 702, 756, 811, 865, 920, 974, 1029 (as wide as the stock: punch hot, or use deeper bar)

    Places in the left leaf, from its bottom left to each piece's
    A  900 up  40 across
    B  450 up  40 across
    C    0 up  0 across
    G    0 up  0, 1118 across
    H   40 up  83, 192, 301, 410, 519, 628, 737, 846, 955, 1064 across
    I   40 up  137, 246, 355, 464, 573, 682, 791, 900, 1009 across

    Places in the right leaf, from its bottom right to each piece's
    D  900 up  40 across
    E  450 up  40 across
    F    0 up  0 across
    G    0 up  0, 1117 across
    H   40 up  82, 191, 300, 409, 518, 627, 736, 845, 954, 1063 across
    I   40 up  137, 246, 355, 464, 573, 681, 790, 899, 1008 across

    Welds    126 = mitres 4 + butt joints 66 + holes 38 + finials 18

    """
  expect run_on(dog_bars, "--width 2400 --height 1000 --pair --left 1212") == printed(sheet)
}

test "unequal leaves need a section" with scenarios {
  (width, left) = each((821, 300), (2, 1))  // It's named before an opening that's too narrow.
  expect run_on(
    leaf_file(braced, light_shop()),
    "--width {width} --height 900 --pair --left {left}",
  ) == refused("unequal leaves need a marked section to repeat")
}

test "--left needs --pair, and a size below --width" with scenarios {
  (options, why) = each(
    ("--left 1000", "--left needs --pair"),
    ("--pair --left 3000", "--left must be below --width"),
    ("--pair --left 0", "--left must be 1 to 1000000"),
  )

  expect run_on(drive, "--width 3000 --height 1200 {options}") == misused(why)
}

test "the garden gate gets one more repeat to match a railing" with scenarios {
  sheet = """
    Gate     960 mm wide and 1200 mm high, with the marked section 7 times
    Opening  1000 = hinge 30 + uprights 192 + gaps 768 + latch 10
    Gaps     85, 86, 85, 85, 86, 85, 85, 86, 85
    Widest   86 at any height, with a limit of 100

    Mark  Count  Piece              Stock     Length  Ends
    A         1  rail               40 tube      960  mitre 45°, mitre 45°
    B         1  rail               40 tube      880  square, square
    C         1  rail               40 tube      960  mitre 45°, mitre 45°
    D         2  upright            40 tube     1080  mitre 45°, mitre 45°
    E         8  upright            14 bar      1160  square, square with a finial
    F         1  brace /, in front  25 brace    1182  each a point, 48.1° at rail and 41.9° at upright
    G         6  S scroll, 85 wide  strip        383  square, square
    H         3  S scroll, 86 wide  strip        387  square, square

    Holes for 14 bar, to their centers from the left or bottom end
    A  132, 232, 331, 430, 530, 629, 728, 828
    B  92, 192, 291, 390, 490, 589, 688, 788

    Places, from the gate's bottom left to each piece's
    A  1040 up  0 across
    B   830 up  40 across
    C     0 up  0 across
    D     0 up  0, 920 across
    E    40 up  125, 225, 324, 423, 523, 622, 721, 821 across
    F    40 up  40 across
    G   955 up  40, 239, 338, 537, 636, 835 across (the height is to its middle)
    H   955 up  139, 437, 735 across (the height is to its middle)

    Welds    66 = mitres 4 + butt joints 10 + holes 16 + finials 8 + scroll sides 18 + brace ends 2 + brace crossings 8

    """
  expect run_on(garden, "--width 1000 --height 1200 --gap 82") == printed(sheet)
}

test "a gap that's narrower than the railing's is taken if it's nearer" with scenarios {
  sheet = """
    Gate     960 mm wide and 1200 mm high, with the marked section 8 times
    Opening  1000 = hinge 30 + uprights 206 + gaps 754 + latch 10
    Gaps     75, 76, 75, 76, 75, 75, 76, 75, 76, 75
    Widest   76 at any height, with a limit of 100

    Mark  Count  Piece              Stock     Length  Ends
    A         1  rail               40 tube      960  mitre 45°, mitre 45°
    B         1  rail               40 tube      880  square, square
    C         1  rail               40 tube      960  mitre 45°, mitre 45°
    D         2  upright            40 tube     1080  mitre 45°, mitre 45°
    E         9  upright            14 bar      1160  square, square with a finial
    F         1  brace /, in front  25 brace    1182  each a point, 48.1° at rail and 41.9° at upright
    G         6  S scroll, 75 wide  strip        338  square, square
    H         4  S scroll, 76 wide  strip        342  square, square

    Holes for 14 bar, to their centers from the left or bottom end
    A  122, 212, 301, 391, 480, 569, 659, 748, 838
    B  82, 172, 261, 351, 440, 529, 619, 708, 798

    Places, from the gate's bottom left to each piece's
    A  1040 up  0 across
    B   830 up  40 across
    C     0 up  0 across
    D     0 up  0, 920 across
    E    40 up  115, 205, 294, 384, 473, 562, 652, 741, 831 across
    F    40 up  40 across
    G   955 up  40, 219, 398, 487, 666, 845 across (the height is to its middle)
    H   955 up  129, 308, 576, 755 across (the height is to its middle)

    Welds    73 = mitres 4 + butt joints 11 + holes 18 + finials 9 + scroll sides 20 + brace ends 2 + brace crossings 9

    """
  expect run_on(garden, "--width 1000 --height 1200 --gap 80") == printed(sheet)
}

test "of two averages that are as near, the fewer repeats are taken" with scenarios {
  sheet = """
    Gate     588 mm wide and 900 mm high, with the marked section 3 times
    Opening  619 = hinge 25 + uprights 108 + gaps 480 + latch 6
    Gaps     96, 96, 96, 96, 96
    Widest   96 at any height, with a limit of 100

    Mark  Count  Piece    Stock    Length  Ends
    A         2  rail     30 tube     588  mitre 45°, mitre 45°
    B         2  upright  30 tube     900  mitre 45°, mitre 45°
    C         4  upright  12 bar      840  square, square

    Places, from the gate's bottom left to each piece's
    A  870 up  0 across
    A    0 up  0 across
    B    0 up  0, 558 across
    C   30 up  126, 234, 342, 450 across

    Welds    12 = mitres 4 + butt joints 8

    """
  expect run_on(leaf_file(two_bars, light_shop()), "--width 619 --height 900 --gap 87")
    == printed(sheet)
}

test "the average gap counts short bars" with scenarios {
  sheet = """
    Gate     950 mm wide and 1000 mm high, with the marked section 8 times
    Opening  1000 = hinge 35 + uprights 284 + gaps 666 + latch 15
    Gaps     37, 37, 37, 37, 37, 37, 37, 37, 37, 37, 37, 37, 37, 37, 37, 37, 37, 37
    Widest   86 at any height, with a limit of 100, apart from 870 between horns or feet

    Mark  Count  Piece    Stock    Length  Ends
    A         1  rail     40 tube     870  square, square
    B         1  rail     12 bar      870  square, square
    C         1  rail     40 tube     950  mitre 45°, mitre 45°
    D         2  upright  40 tube    1000  mitre 45°, square
    E         9  upright  12 bar      860  square, square
    F         8  upright  12 bar      510  square, square with a finial

    Holes for 12 bar, to their centers from the left or bottom end
    B  43, 92, 141, 190, 239, 288, 337, 386, 435, 484, 533, 582, 631, 680, 729, 778, 827 (as wide as the stock: punch hot, or use deeper bar)

    Places, from the gate's bottom left to each piece's
    A  900 up  40 across
    B  450 up  40 across
    C    0 up  0 across
    D    0 up  0, 910 across
    E   40 up  77, 175, 273, 371, 469, 567, 665, 763, 861 across
    F   40 up  126, 224, 322, 420, 518, 616, 714, 812 across

    Welds    57 = mitres 2 + butt joints 30 + holes 17 + finials 8

    """
  expect run_on(dog_bars, "--width 1000 --height 1000 --gap 35") == printed(sheet)
}

test "equal leaves match a railing" with scenarios {
  sheet = """
    Gate     a pair, 1200 mm high
    Left     1465 mm wide, with the marked section 13 times
    Right    1465 mm wide and mirrored, with the marked section 13 times
    Opening  3001 = hinges 60 + uprights 552 + gaps 2378 + meeting 11
    Gaps     left, from its hinge: 79, 80, 79, 79, 79, 80, 79, 79, 79, 80, 79, 79, 79, 80, 79
    Gaps     right, from its hinge: 79, 80, 79, 79, 79, 80, 79, 79, 79, 80, 79, 79, 79, 80, 79
    Widest   80 at any height, with a limit of 100

    Mark  Count  Piece              Stock     Length  Ends
    A         4  rail               40 tube     1385  square, square
    B         2  rail               40 tube     1465  mitre 45°, mitre 45°
    C         4  upright            40 tube     1200  mitre 45°, square
    D        28  upright            14 bar      1160  square, square with a finial
    E         1  brace /, in front  25 brace    1594  each a point, 60.3° at rail and 29.7° at upright
    F         1  brace \\, in front  25 brace    1594  each a point, 60.3° at rail and 29.7° at upright
    G        22  S scroll, 79 wide  strip        356  square, square
    H         8  S scroll, 80 wide  strip        360  square, square

    Holes for 14 bar, to their centers from the hinge or bottom end
    A  86, 180, 273, 366, 459, 553, 646, 739, 832, 926, 1019, 1112, 1205, 1299

    Places in the left leaf, from its bottom left to each piece's
    A  1040 up  40 across
    A   830 up  40 across
    B     0 up  0 across
    C     0 up  0, 1425 across
    D    40 up  119, 213, 306, 399, 492, 586, 679, 772, 865, 959, 1052, 1145, 1238, 1332 across
    E    40 up  40 across
    G   955 up  40, 227, 320, 413, 600, 693, 786, 973, 1066, 1159, 1346 across (the height is to its middle)
    H   955 up  133, 506, 879, 1252 across (the height is to its middle)

    Places in the right leaf, from its bottom right to each piece's
    A  1040 up  40 across
    A   830 up  40 across
    B     0 up  0 across
    C     0 up  0, 1425 across
    D    40 up  119, 213, 306, 399, 492, 586, 679, 772, 865, 959, 1052, 1145, 1238, 1332 across
    F    40 up  40 across
    G   955 up  40, 227, 320, 413, 600, 693, 786, 973, 1066, 1159, 1346 across (the height is to its middle)
    H   955 up  133, 506, 879, 1252 across (the height is to its middle)

    Welds    216 = mitres 4 + butt joints 36 + holes 56 + finials 28 + scroll sides 60 + brace ends 4 + brace crossings 28

    """
  expect run_on(drive, "--width 3001 --height 1200 --pair --gap 80") == printed(sheet)
}

test "unequal leaves match a railing by their average over both" with scenarios {
  sheet = """
    Gate     a pair, 1200 mm high
    Left     965 mm wide, with the marked section 7 times
    Right    1965 mm wide and mirrored, with the marked section 17 times
    Opening  3000 = hinges 60 + uprights 524 + gaps 2406 + meeting 10
    Gaps     left, from its hinge: 86, 86, 86, 86, 85, 86, 86, 86, 86
    Gaps     right, from its hinge: 86, 86, 86, 86, 86, 86, 86, 86, 86, 85, 86, 86, 86, 86, 86, 86, 86, 86, 86
    Widest   86 at any height, with a limit of 100

    Mark  Count  Piece              Stock     Length  Ends
    A         2  rail               40 tube      885  square, square
    B         1  rail               40 tube      965  mitre 45°, mitre 45°
    C         2  rail               40 tube     1885  square, square
    D         1  rail               40 tube     1965  mitre 45°, mitre 45°
    E         4  upright            40 tube     1200  mitre 45°, square
    F        26  upright            14 bar      1160  square, square with a finial
    G         1  brace /, in front  25 brace    1186  each a point, 48.2° at rail and 41.8° at upright
    H         1  brace \\, in front  25 brace    2043  each a point, 67.3° at rail and 22.7° at upright
    I        26  S scroll, 86 wide  strip        387  square, square
    J         2  S scroll, 85 wide  strip        383  square, square

    Holes for 14 bar, to their centers from the hinge or bottom end
    A  93, 193, 293, 393, 492, 592, 692, 792
    C  93, 193, 293, 393, 493, 593, 693, 793, 893, 992, 1092, 1192, 1292, 1392, 1492, 1592, 1692, 1792

    Places in the left leaf, from its bottom left to each piece's
    A  1040 up  40 across
    A   830 up  40 across
    B     0 up  0 across
    E     0 up  0, 925 across
    F    40 up  126, 226, 326, 426, 525, 625, 725, 825 across
    G    40 up  40 across
    I   955 up  40, 140, 240, 340, 539, 639, 739, 839 across (the height is to its middle)
    J   955 up  440 across (the height is to its middle)

    Places in the right leaf, from its bottom right to each piece's
    C  1040 up  40 across
    C   830 up  40 across
    D     0 up  0 across
    E     0 up  0, 1925 across
    F    40 up  126, 226, 326, 426, 526, 626, 726, 826, 926, 1025, 1125, 1225, 1325, 1425, 1525, 1625, 1725, 1825 across
    H    40 up  40 across
    I   955 up  40, 140, 240, 340, 440, 540, 640, 740, 840, 1039, 1139, 1239, 1339, 1439, 1539, 1639, 1739, 1839 across (the height is to its middle)
    J   955 up  940 across (the height is to its middle)

    Welds    202 = mitres 4 + butt joints 34 + holes 52 + finials 26 + scroll sides 56 + brace ends 4 + brace crossings 26

    """
  expect run_on(drive, "--width 3000 --height 1200 --pair --left 1000 --gap 85") == printed(sheet)
}

test "each gap keeps a millimeter" with scenarios {
  sheet = """
    Gate     124 mm wide and 900 mm high, with the marked section 3 times
    Opening  155 = hinge 25 + uprights 108 + gaps 16 + latch 6
    Gaps     3, 3, 4, 3, 3
    Widest   4 at any height, with a limit of 100

    Mark  Count  Piece    Stock    Length  Ends
    A         2  rail     30 tube     124  mitre 45°, mitre 45°
    B         2  upright  30 tube     900  mitre 45°, mitre 45°
    C         4  upright  12 bar      840  square, square

    Places, from the gate's bottom left to each piece's
    A  870 up  0 across
    A    0 up  0 across
    B    0 up  0, 94 across
    C   30 up  33, 48, 64, 79 across

    Welds    12 = mitres 4 + butt joints 8

    """
  expect run_on(leaf_file(two_bars, light_shop()), "--width 155 --height 900 --gap 1")
    == printed(sheet)
}

test "a railing that's wider than the limit gets the widest gaps that keep it" with scenarios {
  expect run_on(garden, "--width 1000 --height 1200 --gap {each(110, 1_000_000)}")
    == printed(garden_sheet)
}

test "--gap needs a section" with scenarios {
  (options, why, ending) = each(
    ("", "matching a gap needs", "; it fits without --gap"),
    (" --pair", "matching a gap needs", "; it fits without --gap"),
    (" --pair --left 200", "unequal leaves need", ""),
  )

  expect run_on(leaf_file(no_section, light_shop()), "--width 400 --height 900 --gap 95{options}")
    == refused("{why} a marked section to repeat{ending}")
}

test "a gate that's only refused for --gap says so" with scenarios {
  why = "line 7, column 5: the brace from this corner has a panel of only 24 by 1120 mm"
  expect run_on(leaf_file(braced_bay), "--width 1000 --height 1200 --gap 25")
    == refused("{why}; it fits without --gap")
}

test "--gap takes a whole number from 1 to 1,000,000" with scenarios {
  gap = each("0", "-5", "1000001", "82.5", "wide", "99999999999999999999")
  answer = run_on(garden, "--width 1000 --height 1200 --gap {gap}")
  expect answer.exit_code == 2 and answer.stdout == "" and answer.stderr.contains("--gap")
}

// Drawings that some options can make a gate of and others can't, and two that none can.
table Awkward  | drawn: Str {
  narrow_panel | "*=T=T=*\nH |/| H\n*=T=T=*\n  [ ]"
  no_section   | "*=T=*\nH | H\n*=T=*"
  spears       | "  | |\n*=+=+=*\nH | | H\n*=T=T=*\n  [ ]"
  loose_copies | "*=====T=====*\nH     |     H\nH H | | | H H\nT-T-T | T-T-T\nH H | | | H H\n  [       ]"
  open_top     | "*=====*\nH     H\nH | | H\n*=T=T=*\n  [ ]"
  misdrawn     | "*=T=T=*\nH | | H\n*===T=*\n  [ ]"
}

// Runs a command with --gap and without it. Returns true if only the one with --gap is refused.
fn check_blame(
  drawn: Str,
  width: Millimeters,
  is_pair: Bool,
  left: Millimeters?,
  gap: Millimeters,
) -> Bool {
  (file, opening) = (leaf_file([drawn]), Opening { width, height: 1200 })
  var options = "--width {width} --height 1200{if is_pair { " --pair" } else { "" }}"
  if left is some(size) { options += " --left {size}" }
  (usual, matched) = (run_on(file, options), run_on(file, "{options} --gap {gap}"))
  expect not usual.stderr.contains("--gap")

  why = refusal(() => {
    if is_pair {
      _ = plan_pair(sketch.read(file), opening, left, gap)
    } else {
      _ = plan_gate(sketch.read(file), opening, :nearest(gap))
    }
  })

  if why == "accepted" {
    expect matched.exit_code == 0 and matched.stderr == ""
    return false
  }

  is_to_blame = usual.exit_code == 0
  expect matched == refused(if is_to_blame { "{why}; it fits without --gap" } else { why })
  is_to_blame
}

test "any refusal says that it fits without --gap just if the same command does" with scenarios {
  var blamed = Set<Awkward>()
  for drawing in Awkward.all {
    for width in [100, 330, 420, 640, 1000] {
      kinds: List<(Bool, Millimeters?)> = [(false, none), (true, none), (true, width / 3)]
      for (is_pair, left) in kinds {
        for gap in [1, 4, 25, 100] {
          if check_blame(drawing.drawn, width, is_pair, left, gap) { blamed.add(drawing) }
        }
      }
    }
  }

  // The spears' meeting is only ever narrower with --gap, which can't take fewer repeats.
  expect blamed.keys() == [:narrow_panel, :no_section, :loose_copies]
}

const thin_corners = "the brace from this corner lies on thin bars, so it needs tube at each end"

const two_braces = """
  *===T===T=*
  H   |   | H
  T---+-T-+-T
  H  /| |/| H
  H / | | | H
  H/  |/| | H
  T---+-T-+-T
  H   |   | H
  *===T===T=*
      [   ]
  """

test "a refusal names the brace in the section, and not the sound one beside it" with scenarios {
  expect run_on(leaf_file([two_braces]), "--width {each(300, 1000)} --height 1200")
    == refused("line 9, column 9: {thin_corners}")
}

test "the gate is built once the brace that was named is rubbed out" with scenarios {
  sheet = """
    Gate     960 mm wide and 1200 mm high, with the marked section 7 times
    Opening  1000 = hinge 30 + uprights 290 + gaps 670 + latch 10
    Gaps     42, 42, 42, 42, 41, 42, 42, 42, 42, 42, 42, 42, 41, 42, 42, 42
    Widest   98 at any height, with a limit of 100

    Mark  Count  Piece              Stock     Length  Ends
    A         2  rail               40 tube      960  mitre 45°, mitre 45°
    B         2  rail               14 bar       880  square, square
    C         2  upright            40 tube     1200  mitre 45°, mitre 45°
    D         8  upright            14 bar      1120  square, square
    E         7  upright            14 bar       546  square, square
    F         1  brace /, in front  25 brace     547  each a point, 4.4° at rail and 85.6° at upright

    Holes for 14 bar, to their centers from the left or bottom end
    B  49, 161, 272, 384, 496, 608, 719, 831 (as wide as the stock: punch hot, or use deeper bar)

    Places, from the gate's bottom left to each piece's
    A  1160 up  0 across
    A     0 up  0 across
    B   873 up  40 across
    B   313 up  40 across
    C     0 up  0, 920 across
    D    40 up  82, 194, 305, 417, 529, 641, 752, 864 across
    E   327 up  138, 250, 361, 473, 585, 697, 808 across
    F   327 up  40 across

    Welds    56 = mitres 4 + butt joints 34 + holes 16 + brace ends 2

    """
  expect run_on(leaf_file([two_braces.replace("|/|", "| |")]), "--width 1000 --height 1200")
    == printed(sheet)
}

test "a repeated brace that falls is refused at its top corner" with scenarios {
  rows: List<Str> = [
    `*=T===T=*`,
    `H |   | H`,
    `T-+-T-+-T`,
    `H |\| | H`,
    `H | | | H`,
    `H | |\| H`,
    `T-+-T-+-T`,
    `H |   | H`,
    `*=T===T=*`,
    `  [   ]`,
  ]
  expect run_on(leaf_file(rows), "--width 1000 --height 1200")
    == refused("line 9, column 3: {thin_corners}")
}

test "a repeated brace with a tube in its panel is refused at its top corner" with scenarios {
  rows: List<Str> = [
    "*=T=====T=*",
    "H |    /| H",
    "H |   / | H",
    "H |  /  | H",
    "H | /   | H",
    "H |/  H | H",
    "*=T===T=T=*",
    "  [     ]",
  ]
  why = "the brace from this corner has a rail or a tube in its panel"
  expect run_on(leaf_file(rows), "--width 1000 --height 1200") == refused("line 7, column 9: {why}")
}

test "a repeated brace that shares its panel is refused at its top corner" with scenarios {
  rows: List<Str> = [
    "*=T=T=T=T=*",
    "H | |/|/| H",
    "H | | | | H",
    "H |/|/| | H",
    "*=T=T=T=T=*",
    "  [     ]",
  ]
  why = "the brace from this corner shares its panel with one that slopes the same way"
  expect run_on(leaf_file(rows), "--width 3000 --height 1200 --pair --left 1000")
    == refused("line 7, column 9: {why}")
}
