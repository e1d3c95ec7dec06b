// Lays out the pieces on a printed sheet as a welder would, and measures the result. It reads only
// the sheet's text, and shares no code with the program.

// An upright or a rail.
pub data Part {
  is_upright: Bool,
  is_tube: Bool,
  left: Int,
  right: Int,
  bottom: Int,
  top: Int,
  ends: Text,
  holes: List<Int>,  // twice each distance, to keep it whole
}

// Splits a table into its cells, which are two or more spaces apart.
fn cells_under(sheet: Str, heading: Str) -> List<List<Text>> {
  var rows = List<List<Text>>(), is_inside = false
  for line in sheet.lines() {
    if line.is_empty() { is_inside = false }
    if is_inside {
      rows.push(line.split_text("  ").map(cell => "{cell.trim()}").filter(cell => cell != ""))
    }

    if line.starts_with(heading) { is_inside = true }
  }

  rows
}

fn numbers_in(text: Str) -> List<Int> {
  text.replace(",", "").words().filter_map(word => word.to_int())
}

// What the sheet says of one piece.
pub data Entry {
  name: Text,
  stock: Text,
  length: Int,
  ends: Text,
  holes: List<Int>,
  left: Int,
  up: Int,
}

// A pair's sheet has a table of places for each leaf, and `heading` can pick one.
pub fn entries_of(sheet: Str, heading: Str = "Places") -> List<Entry> {
  var entries = List<Entry>()
  (drilled, places) = (cells_under(sheet, "Holes"), cells_under(sheet, heading))
  all_places = cells_under(sheet, "Places")
  for cut in cells_under(sheet, "Mark") {
    [mark, count, name, stock, length, ends] = cut else panic("the table has six columns")
    var holes = List<Int>()
    for row in drilled.filter(row => row[0] == mark) {
      (centers, note) = row[1].cut_text(" (")
      expect (note else "")
        == if stock.ends_with("bar") {
          "as wide as the stock: punch hot, or use deeper bar)"
        } else {
          ""
        }

      for hole in centers.split_text(", ") {
        holes.push(2 * numbers_in(hole.cut('.').0)[0] + if hole.ends_with(".5") { 1 } else { 0 })
      }
    }

    for row in places.filter(row => row[0] == mark) {
      up = numbers_in(row[1])[0]
      for left in numbers_in(row[2]) {
        entries.push(Entry { name, stock, length: numbers_in(length)[0], ends, holes, left, up })
      }
    }

    placed = all_places.filter(row => row[0] == mark).sum(row => numbers_in(row[2]).size)
    expect numbers_in(count) == [placed]
  }

  entries
}

pub fn parts_of(sheet: Str) -> List<Part> {
  entries_of(sheet).filter(entry => entry.name == "upright" or entry.name == "rail").map(entry => {
    is_upright = entry.name == "upright"
    thickness = numbers_in(entry.stock)[0]
    Part {
      is_upright,
      is_tube: entry.stock.ends_with("tube"),
      left: entry.left,
      right: entry.left + if is_upright { thickness } else { entry.length },
      bottom: entry.up,
      top: entry.up + if is_upright { entry.length } else { thickness },
      ends: entry.ends,
      holes: entry.holes,
    }
  })
}

// A brace, by the rectangle that it's the diagonal of.
pub data Diagonal { rises: Bool, left: Int, right: Int, bottom: Int, top: Int }

fn angles_in(ends: Str) -> List<F64> {
  ends.words().filter_map(word => (try word.trim_suffix(",").strip_suffix("°")).to_float())
}

// Says whether a cut at this angle moves `along` a piece as it goes `across` it.
fn is_cut_for(angle: F64, along: Int, across: Int) -> Bool {
  ((F64(along) / F64(across)).atan().to_degrees() - angle).abs() <= 0.05
}

// Finds the one panel that each brace's length and points fit.
pub fn diagonals_of(sheet: Str, parts: [Part]) -> List<Diagonal> {
  entries_of(sheet).filter(entry => entry.name.starts_with("brace")).map(entry => {
    rises = entry.name == "brace /, in front"
    expect rises or entry.name == `brace \, behind`
    [at_rail, at_upright] = angles_in(entry.ends) else panic("a point has two angles")
    var panels = List<Diagonal>()
    for right in Set.of(parts.map(part => part.left).filter(left => left > entry.left)) {
      for top in Set.of(parts.map(part => part.bottom).filter(bottom => bottom > entry.up)) {
        (width, height) = (right - entry.left, top - entry.up)
        if entry.length.pow(2) <= width.pow(2) + height.pow(2) < (entry.length + 1).pow(2)
            and is_cut_for(at_rail, width, height)
            and is_cut_for(at_upright, height, width) {
          panels.push(Diagonal { rises, left: entry.left, right, bottom: entry.up, top })
        }
      }
    }

    expect panels.size == 1
    panels[0]
  })
}

// A scroll, by the gap that it fills and the height of its middle.
pub data Ornament { shape: Text, left: Int, right: Int, middle: Int, strip: Int }

pub fn ornaments_of(sheet: Str) -> List<Ornament> {
  entries_of(sheet).filter(entry => entry.stock == "strip").map(entry => Ornament {
    shape: entry.name.cut(',').0,
    left: entry.left,
    right: entry.left + numbers_in(entry.name)[0],
    middle: entry.up,
    strip: entry.length,
  })
}

// Measures across the gate just above each part's bottom and top, with or without the stiles' horns
// and feet.
pub fn widest_gap(parts: [Part], skips_horns: Bool) -> Int {
  rails = parts.filter(part => not part.is_upright)
  width = parts.map(part => part.right).max()
  var widest = 0
  for height in Set.of(parts.map(part => part.bottom) + parts.map(part => part.top)) {
    is_outside = rails.all(rail => rail.top <= height) or rails.all(rail => rail.bottom > height)
    met = parts.filter(part => part.bottom <= height < part.top).sorted_by(part => part.left)
    for at in 1..met.size {
      are_stiles = met[at - 1].left == 0 and met[at].right == width
      are_horns = is_outside and are_stiles and met[at - 1].is_tube and met[at].is_tube
      if skips_horns and are_horns { continue }
      metal_ends = met[..at].map(part => part.right).max() else panic("there's a part before it")
      widest = max(widest, met[at].left - metal_ends)
    }
  }

  // A rail doesn't close the gap between the uprights that reach its level.
  for rail in rails {
    met = parts
      .filter(part => part.is_upright and part.bottom <= rail.top and rail.bottom <= part.top)
      .sorted_by(part => part.left)
    for at in 1..met.size { widest = max(widest, met[at].left - met[at - 1].right) }
  }

  widest
}

// The sheet gives the widest gap that the limit covers, and any wider one that it doesn't.
fn check_gaps(sheet: Str, parts: [Part], max_gap: Int) {
  (covered, widest) = (widest_gap(parts, skips_horns: true), widest_gap(parts, skips_horns: false))
  expect covered <= max_gap
  exception = if widest > covered { ", apart from {widest} between horns or feet" } else { "" }
  expect sheet.contains(
    "\nWidest   {covered} at any height, with a limit of {max_gap}{exception}\n"
  )
}

// Just one upright stands at each side of the gate.
fn check_edges(parts: [Part], width: Int) {
  uprights = parts.filter(part => part.is_upright)
  expect uprights.count(upright => upright.left == 0) == 1
  expect uprights.count(upright => upright.right == width) == 1
}

// Lengthens an upright through each rail that it stops against, since it counts in that rail's row.
fn Part.with_its_rails(self, rails: [Part]) -> Part {
  in_line = rails.filter(rail => rail.left <= @left and @right <= rail.right)
  Part {
    ..self,
    bottom: in_line.first_where(rail => rail.top == @bottom)?.bottom else @bottom,
    top: in_line.first_where(rail => rail.bottom == @top)?.top else @top,
  }
}

// At every height from one upright to another that's above it, an upright stands on each side.
fn check_breaks(parts: [Part]) {
  rails = parts.filter(part => not part.is_upright)
  uprights = parts.filter(part => part.is_upright).map(part => part.with_its_rails(rails))
  for height in Set.of(uprights.map(part => part.top)) {
    standing = uprights.filter(part => part.bottom <= height < part.top).map(part => part.left)
    below = Set.of(uprights.filter(part => part.top <= height).map(part => part.left))
    for upper in uprights.filter(part => part.bottom > height and below.has(part.left)) {
      if standing.has(upper.left) { continue }
      expect standing.any(left => left < upper.left) and standing.any(left => left > upper.left)
    }
  }
}

pub fn welds_named(sheet: Str, name: Str) -> Int {
  listed = sheet.cut_text("\nWelds").1 else panic("a sheet counts its welds")
  numbers_in(listed.cut_text(name).1 else return 0)[0]
}

// Two parts may overlap only at a hole or a mitre, and every hole, mitre and weld has to be used.
fn check_joints(sheet: Str, parts: [Part]) {
  var butts = 0, holes = 0, mitres = 0
  for index, one in parts {
    for other in parts[..index] {
      across = min(one.right, other.right) - max(one.left, other.left)
      up = min(one.top, other.top) - max(one.bottom, other.bottom)
      if across < 0 or up < 0 { continue }
      expect one.is_upright != other.is_upright
      (upright, rail) = if one.is_upright { (one, other) } else { (other, one) }
      (width, depth) = (upright.right - upright.left, rail.top - rail.bottom)
      if (across, up) == (0, depth) or (across, up) == (width, 0) {
        butts += 1
        continue
      }

      expect (across, up) == (width, depth)
      at_rail_end = upright.left == rail.left or upright.right == rail.right
      at_upright_end = upright.bottom == rail.bottom or upright.top == rail.top
      expect at_rail_end == at_upright_end
      if at_rail_end {
        expect upright.ends.contains("mitre") and rail.ends.contains("mitre")
        mitres += 1
      } else if upright.is_tube {
        expect not rail.is_tube and upright.holes.has(rail.bottom + rail.top - 2 * upright.bottom)
        holes += 1
      } else {
        expect rail.holes.has(upright.left + upright.right - 2 * rail.left)
        holes += 1
      }
    }
  }

  expect holes == parts.sum(part => part.holes.size)
  expect 2 * mitres == parts.sum(part => part.ends.count("mitre"))
  expect [butts, holes, mitres]
    == ["butt joints", "holes", "mitres"].map(name => welds_named(sheet, name))
}

// Swaps across and up, so that an upright can be measured as a rail is.
fn Part.transposed(self) -> Part {
  Part { ..self, left: @bottom, right: @top, bottom: @left, top: @right }
}

// A level part's end is mitred if another part shares it, and the cut joins that corner's outside
// to its inside. The two cuts slope the same way if one of those parts goes up and the other down.
fn check_ends(part: Part, others: [Part]) {
  sharing = others.filter(other => other.bottom <= part.bottom and part.top <= other.top)
  first = sharing.first_where(other => other.left == part.left)
  last = sharing.first_where(other => other.right == part.right)
  for at, partner in [first, last] {
    end = part.ends.split_text(", ").get(at) else panic("a part has two ends")
    if partner is some(other) {
      expect is_cut_for(angles_in(end)[0], other.right - other.left, part.top - part.bottom)
    } else {
      expect end.starts_with("square")
    }
  }

  zigzags = first is some(a) and last is some(b) and (a.top == part.top) != (b.top == part.top)
  expect part.ends.ends_with(", sloping the same way") == zigzags
}

fn check_mitres(parts: [Part]) {
  uprights = parts.filter(part => part.is_upright)
  rails = parts.filter(part => not part.is_upright)
  for rail in rails { check_ends(rail, uprights) }
  transposed = rails.map(rail => rail.transposed())
  for upright in uprights { check_ends(upright.transposed(), transposed) }
}

// A finial stands on an upright's free end.
fn check_finials(sheet: Str, parts: [Part]) {
  topped = parts.filter(part => part.ends.ends_with("square with a finial"))
  expect topped.all(part => part.is_upright and not is_solid(parts, part.left, part.top))
  expect welds_named(sheet, "finials") == topped.size
}

// Says whether there's metal in the square millimeter above and to the right of a point.
fn is_solid(parts: [Part], across: Int, up: Int) -> Bool {
  parts.any(part => part.left <= across < part.right and part.bottom <= up < part.top)
}

// A brace's center line misses an upright only if all four of its corners are clear to one side.
fn Diagonal.crosses(self, upright: Part) -> Bool {
  (start, end) = if @rises { (@bottom, @top) } else { (@top, @bottom) }
  sides = [upright.bottom, upright.top].flat_map(up => {
    [upright.left, upright.right].map(
      across => (up - start) * (@right - @left) - (across - @left) * (end - start)
    )
  })

  not (sides.all(side => side < 0) or sides.all(side => side > 0))
}

// A brace sits in a corner at each end, and there's nothing in its panel but thin uprights. If it
// lies on any, it needs tube to be welded to.
fn check_braces(sheet: Str, parts: [Part]) {
  braces = diagonals_of(sheet, parts)
  var crossings = 0
  for brace in braces {
    (low, high) = if brace.rises {
      ((brace.left, -1), (brace.right - 1, 1))
    } else {
      ((brace.right - 1, 1), (brace.left, -1))
    }

    expect is_solid(parts, low.0 + low.1, brace.bottom) and is_solid(parts, low.0, brace.bottom - 1)
    expect is_solid(parts, high.0 + high.1, brace.top - 1) and is_solid(parts, high.0, brace.top)
    inside = parts.filter(part => {
      max(part.left, brace.left) < min(part.right, brace.right)
        and max(part.bottom, brace.bottom) < min(part.top, brace.top)
    })

    expect inside.all(part => part.is_upright and not part.is_tube)
    if not inside.is_empty() {
      tubes = parts.filter(part => part.is_tube)
      expect is_solid(tubes, low.0 + low.1, brace.bottom)
        or is_solid(tubes, low.0, brace.bottom - 1)
      expect is_solid(tubes, high.0 + high.1, brace.top - 1) or is_solid(tubes, high.0, brace.top)
    }

    crossings += inside.count(upright => brace.crosses(upright))
  }

  expect welds_named(sheet, "brace ends") == 2 * braces.size
  expect welds_named(sheet, "brace crossings") == crossings
}

// A scroll touches metal at each side, and has none in its way.
fn check_scrolls(sheet: Str, parts: [Part]) {
  scrolls = ornaments_of(sheet)
  for scroll in scrolls {
    level = parts.filter(part => part.bottom <= scroll.middle <= part.top)
    expect level.any(part => part.right == scroll.left)
    expect level.any(part => part.left == scroll.right)
    expect level.all(part => part.right <= scroll.left or scroll.right <= part.left)
  }

  expect welds_named(sheet, "scroll sides") == 2 * scrolls.size
}

// `width` is the opening less its clearances.
pub fn check_assembly(sheet: Str, width: Int, height: Int, max_gap: Int) {
  parts = parts_of(sheet)
  expect (parts.map(part => part.left).min(), parts.map(part => part.right).max()) == (0, width)
  expect (parts.map(part => part.bottom).min(), parts.map(part => part.top).max()) == (0, height)
  check_gaps(sheet, parts, max_gap)
  check_edges(parts, width)
  check_breaks(parts)
  check_joints(sheet, parts)
  check_mitres(parts)
  check_finials(sheet, parts)
  check_braces(sheet, parts)
  check_scrolls(sheet, parts)
}
