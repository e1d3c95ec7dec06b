// Runs the real main on a simulated machine. The tests here cover the command line and the exit
// codes. The sheets and refusals are tested in commands/, which has a file for each subject.
import server/scenarios { CommandResult, run_command, start_command }
import ./samples { drive, garden, shop_lines, wicket }

// Runs the scene on a machine that has this text in a file called leaf.
fn with_leaf(file: Str, scene: fn()) {
  scenarios.run(main, autostart: false, files: [("leaf", file)], scene)
}

pub fn run_on(file: Str, options: Str) -> CommandResult {
  var answer = CommandResult {}
  with_leaf(file, () => { answer = run_command("leaf {options}") })
  answer
}

pub fn printed(sheet: Str) -> CommandResult { CommandResult { stdout: sheet } }

pub fn refused(why: Str) -> CommandResult {
  CommandResult { exit_code: 1, stderr: "ironbars: leaf: {why}\n" }
}

fn misused(why: Str) -> CommandResult {
  CommandResult { exit_code: 2, stderr: "ironbars: {why} (see --help)\n" }
}

// The drawing's first row is on line 7 of the file.
pub fn leaf_file(rows: [Str], shop: Str = shop_lines()) -> Text { "{shop}{rows.join("\n")}\n" }

test "the help says how each size is measured" with scenarios {
  help = """
    usage: ironbars [options] FILE
    Fits a gate drawing to an opening, and lists every piece to cut and weld.
      --width MM   the opening, from post to post (1 to 1000000) (required)
      --height MM  the gate from bottom to top, without its finials (1 to 1000000) (required)
      --pair       make two leaves: the drawing, and its mirror image
      --left MM    with --pair, make unequal leaves, the left about this wide (1 to 1000000)
      --gap MM     make the average gap as near to this as max-gap allows (1 to 1000000)
      -h, --help

    """
  with_leaf(leaf_file(wicket), () => { expect run_command("--help") == printed(help) })
}

test "a bad command line or a missing file exits with 2" with scenarios {
  with_leaf(leaf_file(wicket), () => {
    expect run_command("x --width 446 --height 1000")
      == CommandResult { exit_code: 2, stderr: "ironbars: \"x\": no such file or folder\n" }
  })

  expect run_on(leaf_file(wicket), "--width 0 --height 1000")
    == misused("--width must be 1 to 1000000")
  expect run_on(leaf_file(wicket), "--width 446").exit_code == 2
}

test "--left needs --pair, and a size below --width" with scenarios {
  (options, why) = each(
    ("--left 1000", "--left needs --pair"),
    ("--pair --left 3000", "--left must be below --width"),
    ("--pair --left 0", "--left must be 1 to 1000000"),
  )

  expect run_on(drive, "--width 3000 --height 1200 {options}") == misused(why)
}

test "--gap takes a whole number from 1 to 1,000,000" with scenarios {
  gap = each("0", "-5", "1000001", "82.5", "wide", "99999999999999999999")
  answer = run_on(garden, "--width 1000 --height 1200 --gap {gap}")
  expect answer.exit_code == 2 and answer.stdout == "" and answer.stderr.contains("--gap")
}

test "a gate that can't be built exits with 1, and prints no list" with scenarios {
  expect run_on(leaf_file(wicket), "--width 100 --height 1000")
    == refused("the gate needs an opening of at least 151 mm")
}

test "output that's lost exits with 3" with scenarios {
  with_leaf(leaf_file(wicket), () => {
    process = start_command("leaf --width 446 --height 1000")
    process.close_output()
    expect process.wait_for_exit(1m) == 3
  })
}
