// A refusal under --gap says when the same command without it would print a sheet.
import server/scenarios
import ../main { leaf_file, refused, run_on }
import ../pair { plan_pair }
import ../plan { Opening, plan_gate }
import ../samples { braced_bay, light_shop, no_section, open_top, refusal }
import ../shop { Millimeters }
import ../sketch

// Drawings that some options can make a gate of and others can't, and two that none can.
table Awkward  | drawn: Text {
  narrow_panel | braced_bay.join("\n")
  no_section   | "*=T=*\nH | H\n*=T=*"
  spears       | "  | |\n*=+=+=*\nH | | H\n*=T=T=*\n  [ ]"
  loose_copies | "*=====T=====*\nH     |     H\nH H | | | H H\nT-T-T | T-T-T\nH H | | | H H\n  [       ]"
  open_top     | open_top.join("\n")
  misdrawn     | "*=T=T=*\nH | | H\n*===T=*\n  [ ]"
}

// Runs a command with --gap and without it. Returns true if only the one with --gap is refused.
fn check_blame(
  drawn: Str,
  width: Millimeters,
  is_pair: Bool,
  target_left: Millimeters?,
  target_gap: Millimeters,
) -> Bool {
  (file, opening) = (leaf_file([drawn]), Opening { width, height: 1200 })
  var options = "--width {width} --height 1200{if is_pair { " --pair" } else { "" }}"
  if target_left is some(size) { options += " --left {size}" }
  (usual, matched) = (run_on(file, options), run_on(file, "{options} --gap {target_gap}"))
  expect not usual.stderr.contains("--gap")

  why = refusal(() => {
    if is_pair {
      _ = plan_pair(sketch.read(file), opening, target_left, :nearest(target_gap))
    } else {
      _ = plan_gate(sketch.read(file), opening, :nearest(target_gap))
    }
  })

  if why == "accepted" {
    expect matched.exit_code == 0 and matched.stderr == ""
    return false
  }

  is_to_blame = usual.exit_code == 0
  expect matched == refused(if is_to_blame { "{why}; it fits without --gap" } else { why })
  is_to_blame
}

test "--gap needs a section" with scenarios {
  (options, why, ending) = each(
    ("", "matching a gap needs", "; it fits without --gap"),
    (" --pair", "matching a gap needs", "; it fits without --gap"),
    (" --pair --left 200", "unequal leaves need", ""),
  )

  expect run_on(leaf_file(no_section, light_shop()), "--width 400 --height 900 --gap 95{options}")
    == refused("{why} a marked section to repeat{ending}")
}

test "a gate that's only refused for --gap says so" with scenarios {
  why = "line 7, column 5: the brace from this corner has a panel of only 24 by 1120 mm"
  expect run_on(leaf_file(braced_bay), "--width 1000 --height 1200 --gap 25")
    == refused("{why}; it fits without --gap")
}

test "any refusal says that it fits without --gap just if the same command does" with scenarios {
  var blamed = Set<Awkward>()
  for drawing in Awkward.all {
    for width in [100, 330, 420, 640, 1000] {
      kinds: List<(Bool, Millimeters?)> = [(false, none), (true, none), (true, width / 3)]
      for (is_pair, target_left) in kinds {
        for target_gap in [1, 4, 25, 100] {
          if check_blame(drawing.drawn, width, is_pair, target_left, target_gap) {
            blamed.add(drawing)
          }
        }
      }
    }
  }

  // The spears' meeting is only ever narrower with --gap, which can't take fewer copies.
  expect blamed.keys() == [:narrow_panel, :no_section, :loose_copies]
}
