// Draws many leaves, and checks each pair's sheet against a slow model. That tries every split of
// every total, draws each leaf out in full as a single gate, and measures from the printed sheets.
// Single gates that match a railing are checked against it too.
import ../assembly { Part, check_assembly, entries_of, parts_of, welds_named, widest_gap }
import ../fitting { choice_for }
import ../pair { plan_pair }
import ../plan { Opening, plan_gate }
import ../problem { Problem }
import ../report { pair_sheet, sheet }
import ../samples { shop_lines, with_rail }
import ../shop { Millimeters }
import ../sketch

// What a column holds in each of the six rows of a gate with two rails, from the top.
table Design | drawn: Str | is_tube: Bool {
  plain      | " T||T "   | false
  horned     | "HTHHT "   | true
  tube       | " THHT "   | true
  spear      | "|+||T "   | false
  footed     | " THHTH"   | true
  dog_bar    | "   |T "   | false
  short_tube | "   HT "   | true
  post       | "HTHHTH"   | true
}

fn Design.without_rail(self, row: Int) -> Text {
  @drawn[row..row + 1].replace("+", "|").replace("T", if @is_tube { "H" } else { "|" })
}

type Designs = List<Design> where it.size <= 2

data Drive {
  hinge_side: Design,
  before: Designs,
  first: Design,
  rest: Designs,
  after: Designs,
  latch_side: Design,
  sizes: (u8, u8, u8, u8, u8),
  width: u16,
  left_share: u8?,  // in 256ths of the opening
}

const height = 1000

fn Drive.bar(self) -> Int { 8 + @sizes.0 % 9 }
fn Drive.tube(self) -> Int { @bar() + 1 + @sizes.1 % 30 }
fn Drive.max_gap(self) -> Int { 60 + Int(@sizes.2) }
fn Drive.hinge(self) -> Int { @sizes.3 % 40 }
fn Drive.latch(self) -> Int { @sizes.4 % 70 }
fn Drive.opening(self) -> Int { 1800 - Int(@width) % 1700 }
fn Drive.room(self) -> Int { @opening() - 2 * @hinge() - @latch() }
fn Drive.target_left(self) -> Int? { 1 + @opening() * Int(try @left_share) / 260 }

fn Drive.columns(self, copies: Int) -> List<Design> {
  var columns: List<Design> = [@hinge_side] + @before
  for _ in 0..copies { columns.append([@first] + @rest) }
  columns + [@first] + @after + [@latch_side]
}

fn Drive.metal(self, copies: Int) -> Int {
  @columns(copies).sum(design => if design.is_tube { @tube() } else { @bar() })
}

fn Drive.gaps(self, copies: Int) -> Int { @columns(copies).size - 1 }

// In a row that has no rail, a mark is drawn as the rest of its upright is.
fn Drive.row(self, row: Int) -> Text {
  columns = @columns(1)
  with_rail(columns.map(design => design.drawn[row..row + 1]).join(" ")) else {
    columns.map(design => design.without_rail(row)).join(" ")
  }
}

// Draws the section `copies` times over, or once and marked if that's none.
fn Drive.file(self, copies: Int?) -> Text {
  open = 2 * (@before.size + 1)
  close = open + 2 * (@rest.size + 1)
  var file =
    shop_lines(tube: @tube(), bar: @bar(), max_gap: @max_gap(), hinge: @hinge(), latch: @latch())
  for row in 0..6 {
    text = @row(row)
    file += "{text[..open]}{text[open..close].repeat(copies else 1)}{text[close..]}\n"
  }

  if copies is none { file += "{" ".repeat(open)}[{" ".repeat(close - open - 1)}]" }
  file
}

data Leaf { width: Int, copies: Int, sheet: Text }

// Returns none if a single gate of this width and these copies is refused.
fn Drive.leaf(self, width: Int, copies: Int) -> Leaf? {
  opening = Opening { width: @hinge() + width + @latch(), height }
  text = sheet(plan_gate(sketch.read(@file(copies)), opening)) catch _ { return none }
  Leaf { width, copies, sheet: text }
}

// A number of copies, with the sum and the count of the gaps that it gives.
data Candidate { copies: Int, air: Int, gaps: Int }

// Lists the candidates that leave a millimeter for each gap, in the order to try them: from the
// fewest copies up, or from the average that's nearest to `target_gap`. The sort keeps the fewer
// first on a tie.
fn candidates(
  least: Int,
  target_gap: Millimeters?,
  candidate: fn(Int) -> Candidate,
) -> List<Candidate> {
  var found = List<Candidate>()
  loop {
    next = candidate(least + found.size)
    if next.air < next.gaps { break }
    found.push(next)
  }

  if target_gap is some(size) {
    found.sort_with((a, b) => {
      common = size * a.gaps * b.gaps
      (a.air * b.gaps - common).abs() < (b.air * a.gaps - common).abs()
    })
  }

  found
}

fn Drive.best_leaf(self, width: Int, target_gap: Millimeters?) -> Leaf? {
  for candidate in candidates(1, target_gap, copies => Candidate {
    copies,
    air: width - @metal(copies),
    gaps: @gaps(copies),
  }) {
    if @leaf(width, candidate.copies) is some(leaf) { return leaf }
  }

  none
}

fn Drive.equal_leaves(self, target_gap: Millimeters?) -> (Leaf, Leaf)? {
  leaf = try @best_leaf(@room() / 2, target_gap)
  (leaf, leaf)
}

fn Drive.unequal_leaves(self, target_left: Int, target_gap: Millimeters?) -> (Leaf, Leaf)? {
  totals = candidates(2, target_gap, copies => Candidate {
    copies,
    air: @room() - @metal(1) - @metal(copies - 1),
    gaps: @gaps(1) + @gaps(copies - 1),
  })

  for candidate in totals {
    (total, air, gaps) = (candidate.copies, candidate.air, candidate.gaps)
    splits = List.filled_by(total - 1, at => {
      share = air * @gaps(at + 1)
      (at + 1, @metal(at + 1) + share / gaps + if 2 * (share % gaps) >= gaps { 1 } else { 0 })
    })

    (copies, width) = try splits.min_by(split => ((split.1 - target_left).abs(), split.1))
    if @leaf(width, copies) is some(left)
        and @leaf(@room() - width, total - copies) is some(right) {
      return (left, right)
    }
  }

  none
}

// Hangs both leaves, measuring from the left one's hinge edge.
fn hung(left: Leaf, meeting: Int, right: Leaf) -> List<Part> {
  span = left.width + meeting + right.width
  parts_of(left.sheet) + parts_of(right.sheet)
    .map(part => Part { ..part, left: span - part.right, right: span - part.left })
}

fn line_of(sheet: Str, start: Str) -> Text {
  "{sheet.lines().first_where(line => line.starts_with(start))?.trim_prefix(start).trim() else ""}"
}

// The pair's sheet has all that's on the two single sheets, and nothing else.
fn check_leaves(drive: Drive, text: Str, left: Leaf, right: Leaf) {
  var gaps = List<Int>()
  for (side, title, leaf) in [("left", "Left", left), ("right", "Right", right)] {
    check_assembly(leaf.sheet, leaf.width, height, drive.max_gap())
    (listed, single) = (entries_of(text, "Places in the {side}"), entries_of(leaf.sheet))
    expect listed.size == single.size and Set.of(listed) == Set.of(single)

    mirrored = if side == "right" { " and mirrored" } else { "" }
    times = if leaf.copies > 1 { ", with the marked section {leaf.copies} times" } else { "" }
    expect line_of(text, title) == "{leaf.width} mm wide{mirrored}{times}"
    expect line_of(text, "Gaps     {side}, from its hinge:") == line_of(leaf.sheet, "Gaps")
    gaps.append(line_of(leaf.sheet, "Gaps").split_text(", ").filter_map(gap => gap.to_int()))
  }

  expect gaps.all(gap => gaps.all(other => gap - other <= 1))
  metal = drive.metal(left.copies) + drive.metal(right.copies)
  meeting = drive.opening() - 2 * drive.hinge() - metal - gaps.sum()
  expect line_of(text, "Opening")
    == "{drive.opening()} = hinges {2 * drive.hinge()} + uprights {metal} + gaps {gaps.sum()} + meeting {meeting}"
  for name in ["mitres", "butt joints", "holes"] {
    expect welds_named(text, name) == welds_named(left.sheet, name) + welds_named(right.sheet, name)
  }
}

type Outcome = built | bad_drawing | no_fit | wide_meeting

fn check_drive(drive: Drive, target_gap: Millimeters? = none) -> Outcome {
  var refusal = ""
  opening = Opening { width: drive.opening(), height }
  target_left = drive.target_left()
  text = pair_sheet(
    plan_pair(sketch.read(drive.file(none)), opening, target_left, choice_for(target_gap))
  ) catch problem {
    refusal = problem.message
    ""
  }

  // The brackets can fall at the end of the top rail, which a single gate is refused for too.
  _ = plan_gate(sketch.read(drive.file(none)), opening) catch Problem(problem) {
    if problem.message.contains("drawn alike") or problem.message.contains("partly") {
      expect refusal == problem.message
      return :bad_drawing
    }
  }

  leaves = if target_left is some(size) {
    drive.unequal_leaves(size, target_gap)
  } else {
    drive.equal_leaves(target_gap)
  }

  (left, right) = leaves else {
    expect refusal.starts_with("no number of repeats") or refusal.contains("at least")
    return :no_fit
  }

  meeting = drive.opening() - 2 * drive.hinge() - left.width - right.width
  expect meeting == drive.latch() + if target_left is none { drive.room() % 2 } else { 0 }

  parts = hung(left, meeting, right)
  widest = widest_across(parts, left.width)
  if widest > drive.max_gap() {
    expect refusal
      == "the gap across the meeting would be {widest} mm, and max-gap is {drive.max_gap()}"
    return :wide_meeting
  }

  expect refusal == ""
  check_leaves(drive, text, left, right)
  (one, other) = (parts_of(left.sheet), parts_of(right.sheet))
  covered =
    max(widest, max(widest_gap(one, skips_horns: true), widest_gap(other, skips_horns: true)))
  horns = widest_gap(parts, skips_horns: false)
  note = if horns > covered { ", apart from {horns} between horns or feet" } else { "" }
  expect line_of(text, "Widest")
    == "{covered} at any height, with a limit of {drive.max_gap()}{note}"
  :built
}

// Measures just above each part's bottom and top, from the last upright before the meeting to the
// first after it.
fn widest_across(parts: [Part], left_width: Int) -> Int {
  (uprights, rails) =
    (parts.filter(part => part.is_upright), parts.filter(part => not part.is_upright))
  span = parts.map(part => part.right).max()
  var widest = 0
  for level in Set.of(parts.map(part => part.bottom) + parts.map(part => part.top)) {
    // An upright that stops against a rail counts in that rail's row.
    met = uprights.filter(part => {
      part.bottom <= level < part.top or rails.any(rail => {
        rail.bottom <= level < rail.top
          and (part.top == rail.bottom or part.bottom == rail.top)
          and rail.left <= part.left < rail.right
      })
    })

    last = met.filter(part => part.right <= left_width).max_by(part => part.right) else continue
    first = met.filter(part => part.left >= left_width).min_by(part => part.left) else continue
    is_outside = rails.all(rail => rail.top <= level) or rails.all(rail => rail.bottom > level)
    are_stiles = last.left == 0 and first.right == span and last.is_tube and first.is_tube
    if not (is_outside and are_stiles) { widest = max(widest, first.left - last.right) }
  }

  widest
}

test "any pair is the two single gates that the slow model finds" (drive: Drive) {
  _ = check_drive(drive)
}

test "a pair with any two stiles and any section of one bar is what the slow model finds" {
  left_share = each(none, some(u8(90)))
  var counts = [0, 0, 0, 0]
  for hinge_side in Design.all {
    for first in Design.all {
      for latch_side in Design.all {
        counts[
          Int(check_drive(Drive {
            hinge_side,
            before: [],
            first,
            rest: [],
            after: [],
            latch_side,
            sizes: (6, 25, 40, 30, 10),
            width: 599,
            left_share,
          }))
        ] += 1
      }
    }
  }

  // That's how many end in each of the four ways.
  expect counts == [156, 168, 87, 101]
}

// Railings go from narrower than any gap to wider than the limit.
fn railing(size: u8) -> Millimeters { 1 + Int(size) }

test "any pair that matches a railing is what the slow model finds" (drive: Drive, size: u8) {
  _ = check_drive(drive, railing(size))
}

test "a single gate that matches a railing is the one that the slow model finds" (
  drive: Drive,
  size: u8,
) {
  (drawing, opening) = (sketch.read(drive.file(none)), Opening { width: drive.opening(), height })
  usual = samples.refusal(() => { _ = plan_gate(drawing, opening) })
  text = sheet(plan_gate(drawing, opening, :nearest(railing(size)))) catch problem {
    expect problem.describe() == usual
    return
  }

  width = drive.opening() - drive.hinge() - drive.latch()
  leaf = drive.best_leaf(width, railing(size)) else panic("the model finds no gate")
  times = if leaf.copies > 1 { ", with the marked section {leaf.copies} times" } else { "" }
  expect text == leaf.sheet.replace("mm high\n", "mm high{times}\n")
  check_assembly(text, width, height, drive.max_gap())
}
