// Helpers that the tests share.
import ./gate { Gate }
import ./pair { Pair, plan_pair }
import ./plan { Opening, Plan, plan_gate }
import ./problem { Problem }
import ./shop { Millimeters }
import ./sketch { Sketch }
import ./tracing

pub const shop_lines =
  "tube 40\nbar 14\nmax-gap 100\nhinge 30\nlatch 10\nbrace 25\ns-scroll 450\nspiral 700"

// The drawing comes first, so that its row 1 is the file's line 1.
pub fn sketch_of(rows: [Str]) -> Sketch { sketch.read("{rows.join("\n")}\n{shop_lines}") }

pub fn refusal(action: fn() fails Problem) -> Text {
  action() catch problem { return problem.describe() }
  "accepted"
}

pub fn gate_of(rows: [Str]) -> Gate { tracing.trace_gate(sketch_of(rows)) }

pub fn drawing_refusal(rows: [Str]) -> Text {
  refusal(() => { _ = gate_of(rows) })
}

pub fn plan_of(rows: [Str], width: Millimeters, height: Millimeters) -> Plan {
  plan_gate(sketch_of(rows), Opening { width, height })
}

pub fn pair_of(
  rows: [Str],
  width: Millimeters,
  left: Millimeters? = none,
  gap: Millimeters? = none,
) -> Pair {
  plan_pair(sketch_of(rows), Opening { width, height: 1000 }, left, gap)
}
