// Which refusal is given when several apply.
import server/scenarios
import ../main { leaf_file, refused, run_on }
import ../samples { open_top, two_bars }
import ./breaks { broken_edge, open_break }

// It has no section, and its middle rail is too high for a gate of 800.
const high_rail: List<Str> = [
  "*=T=*",
  "H | H",
  "T=+=T  900 up",
  "H | H",
  "*=T=*",
]

test "a pair's height is refused before its width" with scenarios {
  expect run_on(leaf_file(high_rail), "--width 100 --height 800 --pair")
    == refused("at a height of 800 mm, there's no room for lines 7 to 9")
}

test "a pair's missing section is refused before its height and its width" with scenarios {
  (options, why) = each(
    ("--gap 80", "matching a gap needs"),
    ("--left 40", "unequal leaves need"),
    ("--left 40 --gap 80", "unequal leaves need"),
  )

  expect run_on(leaf_file(high_rail), "--width 100 --height 800 --pair {options}")
    == refused("{why} a marked section to repeat")
}

test "an opening that's too narrow for unequal leaves is refused before it's split" with scenarios {
  expect run_on(leaf_file(two_bars), "--width 291 --height 900 --pair --left 80")
    == refused("the gate needs an opening of at least 292 mm, as a pair")
}

test "if no total of copies keeps the limit, --gap leaves the refusal as it is" with scenarios {
  why = "no number of repeats brings the gap to the right of this upright within 100 mm"
  options = "--width 2000 --height 900 --pair --left 800{each("", " --gap 60")}"
  expect run_on(leaf_file(open_top), options) == refused("line 7, column 1: {why}")
}

test "a break is refused, and not the symbol that it leaves alone" with scenarios {
  rows: List<Str> = [
    "*=T=T=*",
    "H | | H",
    "H | |",
    "H | | H",
    "H | |",
    "H | | H",
    "*=T=T=*",
    "  [ ]",
  ]
  expect run_on(leaf_file(rows), "--width 1000 --height 900")
    == refused("line 9, column 7: {broken_edge}")
}

test "a bad symbol is refused before a break, unless a lone one comes before it" with scenarios {
  // There's a break on line 9, and a loose rail on line 11.
  (line_8, why) = each(
    ("H | | H", "line 11, column 4: a rail has to end at a junction mark"),
    ("H | | H |", "line 9, column 7: {open_break}"),
  )

  rows: List<Str> = ["*=T=T=*", line_8, "H | |", "H | | H", "H |-| H", "*=T=T=*"]
  expect run_on(leaf_file(rows), "--width 1000 --height 900") == refused(why)
}
