// Lays out the uprights and rails of a printed sheet as a welder would, and measures the result. It
// reads only the sheet's text, and shares no code with the program.

pub data Part {
  is_upright: Bool,
  is_tube: Bool,
  left: Int,
  right: Int,
  bottom: Int,
  top: Int,
  mitres: Int,
  holes: List<Int>,  // twice each distance, to keep it whole
}

// Splits a table into its cells, which are two or more spaces apart.
fn cells_under(sheet: Str, heading: Str) -> List<List<Text>> {
  var rows = List<List<Text>>(), is_inside = false
  for line in sheet.lines() {
    if line.is_empty() { is_inside = false }
    if is_inside {
      rows.push(line.split_text("  ").map(cell => "{cell.trim()}").filter(cell => cell != ""))
    }

    if line.starts_with(heading) { is_inside = true }
  }

  rows
}

fn numbers_in(text: Str) -> List<Int> {
  text.replace(",", "").words().filter_map(word => word.to_int())
}

pub fn parts_of(sheet: Str) -> List<Part> {
  var parts = List<Part>()
  for cut in cells_under(sheet, "Mark") {
    if cut[2] != "upright" and cut[2] != "rail" { continue }
    is_upright = cut[2] == "upright"
    (thickness, length) = (numbers_in(cut[3])[0], numbers_in(cut[4])[0])
    var holes = List<Int>()
    for row in cells_under(sheet, "Holes").filter(row => row[0] == cut[0]) {
      for hole in row[1].split_text(", ") {
        holes.push(2 * numbers_in(hole.cut('.').0)[0] + if hole.ends_with(".5") { 1 } else { 0 })
      }
    }

    before = parts.size
    for row in cells_under(sheet, "Places").filter(row => row[0] == cut[0]) {
      bottom = numbers_in(row[1])[0]
      for left in numbers_in(row[2]) {
        parts.push(Part {
          is_upright,
          is_tube: cut[3].ends_with("tube"),
          left,
          right: left + if is_upright { thickness } else { length },
          bottom,
          top: bottom + if is_upright { length } else { thickness },
          mitres: cut[5].count("mitre"),
          holes,
        })
      }
    }

    expect numbers_in(cut[1]) == [parts.size - before]
  }

  parts
}

// Measures across the gate just above every edge. Horns and feet are left out.
pub fn widest_gap(parts: [Part]) -> Int {
  rails = parts.filter(part => not part.is_upright)
  var widest = 0
  for height in Set.of(parts.map(part => part.bottom) + parts.map(part => part.top)) {
    is_outside = rails.all(rail => rail.top <= height) or rails.all(rail => rail.bottom > height)
    met = parts.filter(part => part.bottom <= height < part.top).sorted_by(part => part.left)
    for at in 1..met.size {
      if is_outside and met[at - 1].is_tube and met[at].is_tube { continue }
      metal_ends = met[..at].map(part => part.right).max() else panic("there's a part before it")
      widest = max(widest, met[at].left - metal_ends)
    }
  }

  widest
}

fn welds_named(sheet: Str, name: Str) -> Int {
  listed = sheet.cut_text("\nWelds").1 else panic("a sheet counts its welds")
  numbers_in(listed.cut_text(name).1 else return 0)[0]
}

// Two parts may overlap only at a hole or a mitre, and every hole, mitre and weld has to be used.
fn check_joints(sheet: Str, parts: [Part]) {
  var butts = 0, holes = 0, mitres = 0
  for index, one in parts {
    for other in parts[..index] {
      across = min(one.right, other.right) - max(one.left, other.left)
      up = min(one.top, other.top) - max(one.bottom, other.bottom)
      if across < 0 or up < 0 { continue }
      expect one.is_upright != other.is_upright
      (upright, rail) = if one.is_upright { (one, other) } else { (other, one) }
      (width, depth) = (upright.right - upright.left, rail.top - rail.bottom)
      if (across, up) == (0, depth) or (across, up) == (width, 0) {
        butts += 1
        continue
      }

      expect (across, up) == (width, depth)
      at_rail_end = upright.left == rail.left or upright.right == rail.right
      at_upright_end = upright.bottom == rail.bottom or upright.top == rail.top
      expect at_rail_end == at_upright_end
      if at_rail_end {
        expect upright.mitres > 0 and rail.mitres > 0
        mitres += 1
      } else if upright.is_tube {
        expect not rail.is_tube and upright.holes.has(rail.bottom + rail.top - 2 * upright.bottom)
        holes += 1
      } else {
        expect rail.holes.has(upright.left + upright.right - 2 * rail.left)
        holes += 1
      }
    }
  }

  expect holes == parts.sum(part => part.holes.size)
  expect 2 * mitres == parts.sum(part => part.mitres)
  expect [butts, holes, mitres]
    == ["butt joints", "holes", "mitres"].map(name => welds_named(sheet, name))
}

// `width` is the opening less its clearances.
pub fn check_assembly(sheet: Str, width: Int, height: Int, max_gap: Int) {
  parts = parts_of(sheet)
  expect (parts.map(part => part.left).min(), parts.map(part => part.right).max()) == (0, width)
  expect (parts.map(part => part.bottom).min(), parts.map(part => part.top).max()) == (0, height)
  expect widest_gap(parts) <= max_gap
  expect sheet.contains("\nWidest   {widest_gap(parts)} ")
  check_joints(sheet, parts)
}
