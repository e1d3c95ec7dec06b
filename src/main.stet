// ironbars FILE --width MM --height MM [--pair [--left MM]] [--gap MM]
import cli
import io
import system
import ./fitting { CopyChoice, choice_for }
import ./pair { plan_pair }
import ./plan { Opening, plan_gate }
import ./report
import ./shop { Millimeters }
import ./sketch

// Fits a gate drawing to an opening, and lists every piece to cut and weld.
data Options {
  file: cli.File,
  width: Millimeters,         // the opening, from post to post
  height: Millimeters,        // the gate from bottom to top, without its finials
  pair: Bool,                 // make two leaves: the drawing, and its mirror image
  target_left: Millimeters?,  // with --pair, make unequal leaves, the left about this wide
  target_gap: Millimeters?,   // make the average gap as near to this as max-gap allows
}

Options is cli.Cli {
  file as "FILE",
  width as "--width MM",
  height as "--height MM",
  target_left as "--left MM",
  target_gap as "--gap MM"
}

// The choice is passed apart from the options, so that a command can be tried without its --gap.
fn sheet_for(drawing: Str, options: Options, choice: CopyChoice) -> Text {
  claim if succeeds {
    if options.pair { plan_pair returned _ } else { plan_gate returned _ }
  }

  opening = Opening { width: options.width, height: options.height }
  if options.pair {
    return report.pair_sheet(plan_pair(sketch.read(drawing), opening, options.target_left, choice))
  }

  report.sheet(plan_gate(sketch.read(drawing), opening, choice))
}

// Says whether a command that was refused would have printed a sheet if it had no --gap.
fn fits_without_gap(drawing: Str, options: Options) -> Bool {
  if options.target_gap is none { return false }
  _ = sheet_for(drawing, options, :fewest) catch _ { return false }
  true
}

fn main() -> u8 {
  // No list is printed for a drawing that's refused, even if it would fit with other options.
  claim before io.write_stdout(_) { sheet_for returned _ and sheet_for never failed }

  options = cli.read<Options>("ironbars") catch e { return cli.report(e) }
  if options.target_left is some(target_left) {
    if not options.pair {
      return cli.report(cli.invalid("ironbars", "--left needs --pair"))
    }

    if target_left >= options.width {
      return cli.report(cli.invalid("ironbars", "--left must be below --width"))
    }
  }

  text = io.read_text(options.file.path()) catch e { return io.report(2, "ironbars: {e}") }
  sheet = sheet_for(text, options, choice_for(options.target_gap)) catch problem {
    var message = "{options.file.text()}: {problem.describe()}"
    if fits_without_gap(text, options) { message += "; it fits without --gap" }
    return io.report(1, "ironbars: {system.unquoted_line(message)}")
  }

  io.write_stdout(sheet) catch e {
    return io.report(3, "ironbars: the output is incomplete: {e}")
  }

  0
}
