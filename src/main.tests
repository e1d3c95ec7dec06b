// These tests run the real main on a simulated machine.
import server/scenarios { CommandResult, run_command, start_command }

const wicket = """
  tube 40
  bar 14
  max-gap 100
  hinge 30
  latch 10
    |
  *=+=T=* 100 down
  H | | H
  T=+=T=T 300 up
  H | | H
  *=T=T=*
  """

const wicket_sheet = """
  Gate     406 mm wide and 1000 mm high
  Opening  446 = hinge 30 + uprights 108 + gaps 298 + latch 10
  Gaps     99, 100, 99
  Widest   100 at any height, with a limit of 100

  Mark  Count  Piece    Stock    Length  Ends
  A         1  rail     40 tube     406  mitre 45°, mitre 45°
  B         1  rail     40 tube     326  square, square
  C         1  rail     40 tube     406  mitre 45°, mitre 45°
  D         2  upright  40 tube     900  mitre 45°, mitre 45°
  E         1  upright  14 bar      960  square, square
  F         1  upright  14 bar      520  square, square
  G         1  upright  14 bar      260  square, square

  Holes for 14 bar, to their centers from the left or bottom end
  A  146
  B  106

  Places, from the gate's bottom left to each piece's
  A  860 up  0 across
  B  300 up  40 across
  C    0 up  0 across
  D    0 up  0, 366 across
  E   40 up  139 across
  F  340 up  253 across
  G   40 up  253 across

  Welds    13 = mitres 4 + butt joints 7 + holes 2

  """

fn with_tool(scene: fn()) {
  scenarios.run(main, autostart: false, files: [("wicket", wicket)], scene)
}

test "the sheet for a small gate" with scenarios {
  with_tool(() => {
    expect run_command("wicket --width 446 --height 1000") == CommandResult { stdout: wicket_sheet }
  })
}

test "a gate that can't be built exits with 1, and prints no list" with scenarios {
  with_tool(() => {
    expect run_command("wicket --width 100 --height 1000") == CommandResult {
      exit_code: 1,
      stderr: "ironbars: wicket: the gate needs an opening of at least 151 mm\n",
    }
  })
}

test "a bad command line or a missing file exits with 2" with scenarios {
  with_tool(() => {
    expect run_command("x --width 446 --height 1000")
      == CommandResult { exit_code: 2, stderr: "ironbars: \"x\": no such file or folder\n" }
    expect run_command("wicket --width 0 --height 1000") == CommandResult {
      exit_code: 2,
      stderr: "ironbars: --width must be 1 to 1000000 (see --help)\n",
    }

    expect run_command("wicket --width 446").exit_code == 2
  })
}

test "output that's lost exits with 3" with scenarios {
  with_tool(() => {
    process = start_command("wicket --width 446 --height 1000")
    process.close_output()
    expect process.wait_for_exit(1m) == 3
  })
}
