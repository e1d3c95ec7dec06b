// ironbars FILE --width MM --height MM
import cli
import io
import system
import ./plan { Opening, plan_gate }
import ./report
import ./shop { Millimeters }
import ./sketch

// Fits a gate drawing to an opening, and lists every piece to cut and weld.
data Options {
  file: cli.File,
  width: Millimeters,   // the opening, from post to post
  height: Millimeters,  // the gate, from its lowest point to its highest
}

Options is cli.Cli {
  file as "FILE", width as "--width MM", height as "--height MM"
}

fn main() -> u8 {
  // No list is printed for a drawing that's refused.
  claim before io.write_stdout(_) { plan_gate returned _ }

  options = cli.read<Options>("ironbars") catch e { return cli.report(e) }
  text = io.read_text(options.file.path()) catch e { return io.report(2, "ironbars: {e}") }
  opening = Opening { width: options.width, height: options.height }
  plan = plan_gate(sketch.read(text), opening) catch problem {
    message = "{options.file.text()}: {problem.describe()}"
    return io.report(1, "ironbars: {system.unquoted_line(message)}")
  }

  io.write_stdout(report.sheet(plan)) catch e {
    return io.report(3, "ironbars: the output is incomplete: {e}")
  }

  0
}
