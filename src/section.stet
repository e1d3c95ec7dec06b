// Repeats the marked section of a gate. It runs from one upright to another that's drawn the same,
// and each copy shares its first upright with the copy before it.
import ./gate { Brace, Column, Gate, Rail, Reach, Scroll }
import ./problem { Place }
import ./sketch { Brackets }

// The columns under the two brackets.
pub type Section { pub readonly first: Int, pub readonly last: Int }

// Where something that lies across the gate is, compared with the section.
type Position = before | after | inside | spanning | half_in

fn Section.position_of(self, reach: Reach) -> Position {
  if reach.to <= @first { return :before }
  if reach.from >= @last { return :after }
  if @first <= reach.from and reach.to <= @last { return :inside }
  if reach.from <= @first and @last <= reach.to { :spanning } else { :half_in }
}

fn column_under(gate: Gate, bracket: Place) -> Int {
  gate.columns.find_where(column => column.drawn_at + 1 == bracket.column)
    else fail bracket.problem("a bracket has to line up with an upright")
}

fn Section.check_whole(self, gate: Gate, row: Int, reach: Reach, name: Str) {
  if @position_of(reach) is :half_in {
    fail gate.place(row, reach.from)
      .problem("the {name} that starts here is only partly in the section")
  }
}

// If one rail runs partway into the section and another runs out of it in the same row, they join
// up from each copy to the next. Given either of them, this returns the other.
fn Section.other_half(self, gate: Gate, rail: Rail) -> Reach? {
  if @position_of(rail.reach) is not :half_in { return none }
  other = try gate.rails.first_where(other => {
    other.row == rail.row and other != rail and @position_of(other.reach) is :half_in
  })

  other.reach
}

pub fn marked_section(gate: Gate, brackets: Brackets) -> Section {
  section = Section {
    first: column_under(gate, brackets.open),
    last: column_under(gate, brackets.close),
  }

  (first, last) = (gate.columns[section.first], gate.columns[section.last])
  if last != (Column { ..first, drawn_at: last.drawn_at }) {
    fail brackets.close.problem(
      "the uprights at [ and ] have to be drawn alike, junctions included"
    )
  }

  for rail in gate.rails {
    if section.other_half(gate, rail) is none {
      section.check_whole(gate, rail.row, rail.reach, "rail")
    }
  }

  for scroll in gate.scrolls {
    section.check_whole(gate, scroll.row, scroll.reach, "scroll")
  }

  for brace in gate.braces {
    row = if brace.slope is :falling { brace.top } else { brace.bottom }
    section.check_whole(gate, row, brace.reach, "brace")
  }

  section
}

// What's inside the section is copied with it, and what spans it is stretched.
fn Section.reaches(self, reach: Reach, copies: Int) -> List<Reach> {
  bays = @last - @first
  added = (copies - 1) * bays
  match @position_of(reach) {
    :before => [reach]
    :after => [Reach { from: reach.from + added, to: reach.to + added }]
    :inside =>
      List.filled_by(copies, n => Reach { from: reach.from + n * bays, to: reach.to + n * bays })
    :spanning => [Reach { from: reach.from, to: reach.to + added }]
    :half_in => panic("marked_section refuses what's only partly in the section")
  }
}

fn Section.rail_reaches(self, gate: Gate, rail: Rail, copies: Int) -> List<Reach> {
  (reach, bays) = (rail.reach, @last - @first)
  entering = @other_half(gate, rail) else return @reaches(reach, copies)
  if reach.from < @first { return [reach] }
  List.filled_by(copies, n => Reach {
    from: reach.from + n * bays,
    to: if n == copies - 1 { reach.to + n * bays } else { entering.to + (n + 1) * bays },
  })
}

pub fn Section.repeat(self, gate: Gate, copies: Int) -> Gate {
  require copies >= 1

  // Columns are copied whole, so no upright is cut or changed.
  claim every column in result.columns { gate.columns.has(column) }

  var columns = copy gate.columns[..@first]
  for _ in 0..copies { columns.extend(gate.columns[@first..@last]) }
  columns.extend(gate.columns[@last..])

  var rails = List<Rail>(), scrolls = List<Scroll>(), braces = List<Brace>()
  for rail in gate.rails {
    for reach in @rail_reaches(gate, rail, copies) { rails.push(Rail { ..rail, reach }) }
  }

  rails.sort_by(rail => (rail.row, rail.reach.from))
  for scroll in gate.scrolls {
    for reach in @reaches(scroll.reach, copies) { scrolls.push(Scroll { ..scroll, reach }) }
  }

  for brace in gate.braces {
    for reach in @reaches(brace.reach, copies) { braces.push(Brace { ..brace, reach }) }
  }

  Gate { ..gate, columns, rails, scrolls, braces }
}
