// Repeats the marked section of a gate. It runs from one upright to another that's drawn the same,
// and each copy shares its first upright with the copy before it.
part proofs/section

import ./gate { Brace, Column, Gate, Rail, Reach, Scroll, are_in_order }
import ./problem { Place }
import ./sketch { Brackets }
import ./soundness {
  are_in_reading_order, comes_before, ends_rail, has_its_rails, has_rail_in, is_sound,
  is_sound_rail, junction_in, lets_rail_by, starts_rail,
}

// The columns under the two brackets.
pub type Section { pub readonly first: Int, pub readonly last: Int }
  claim 0 <= @first < @last

// How far copy number `n` is from the section that was drawn, in columns.
pub spec fn Section.shift(self, n: Int) -> Int { n * (@last - @first) }

// Says which of the drawn columns is at `index` once the section has been repeated.
pub spec fn Section.source(self, copies: Int, index: Int) -> Int {
  if index < @first { return index }
  if index >= @first + @shift(copies) { return index - @shift(copies - 1) }
  @first + (index - @first) % (@last - @first)
}

// Says that the columns are those that were drawn, whole and in order, with `copies` of the
// section.
pub spec fn Section.repeats_columns(self, drawn: [Column], copies: Int, columns: [Column]) -> Bool {
  columns.size == drawn.size + @shift(copies - 1)
    and every index in 0..columns.size { drawn.get(@source(copies, index)) == columns[index] }
}

// Where something that lies across the gate is, compared with the section.
type Position = before | after | inside | spanning | half_in

fn Section.position_of(self, reach: Reach) -> Position {
  if reach.to <= @first { return :before }
  if reach.from >= @last { return :after }
  if @first <= reach.from and reach.to <= @last { return :inside }
  if reach.from <= @first and @last <= reach.to { :spanning } else { :half_in }
}

fn column_under(gate: Gate, bracket: Place) -> Int {
  gate.columns.find_where(column => column.drawn_at + 1 == bracket.column)
    else fail bracket.problem("a bracket has to line up with an upright")
}

fn Section.check_whole(self, gate: Gate, row: Int, reach: Reach, name: Str) {
  if @position_of(reach) is :half_in {
    fail gate.place(row, reach.from)
      .problem("the {name} that starts here is only partly in the section")
  }
}

// If one rail runs partway into the section and another runs out of it in the same row, they join
// up from each copy to the next. Given either of them, this returns the other.
fn Section.other_half(self, gate: Gate, rail: Rail) -> Reach? {
  if @position_of(rail.reach) is not :half_in { return none }
  other = try gate.rails.first_where(other => {
    other.row == rail.row and other != rail and @position_of(other.reach) is :half_in
  })

  other.reach
}

// Says that the section's two ends are alike, and that a rail which enters it has one that leaves.
pub spec fn Section.suits(self, gate: Gate) -> Bool {
  @last < gate.columns.size
    and gate.columns[@first].junctions == gate.columns[@last].junctions
    and gate.columns[@first].uprights == gate.columns[@last].uprights
    and every rail in gate.rails {
      if @position_of(rail.reach) is :half_in {
        any other in gate.rails {
          other.row == rail.row and other != rail and @position_of(other.reach) is :half_in
        }
      }
    }
}

pub fn marked_section(gate: Gate, brackets: Brackets) -> Section {
  proved require are_in_order(gate.columns)
  claim if succeeds {
    result.suits(gate)
      and gate.columns[result.first].drawn_at + 1 == brackets.open.column
      and gate.columns[result.last].drawn_at + 1 == brackets.close.column
  }

  section = Section {
    first: column_under(gate, brackets.open),
    last: column_under(gate, brackets.close),
  }

  (first, last) = (gate.columns[section.first], gate.columns[section.last])
  if last != (Column { ..first, drawn_at: last.drawn_at }) {
    fail brackets.close.problem(
      "the uprights at [ and ] have to be drawn alike, junctions included"
    )
  }

  for rail in gate.rails {
    if section.other_half(gate, rail) is none {
      section.check_whole(gate, rail.row, rail.reach, "rail")
    }
  }

  for scroll in gate.scrolls {
    section.check_whole(gate, scroll.row, scroll.reach, "scroll")
  }

  for brace in gate.braces {
    row = if brace.slope is :falling { brace.top } else { brace.bottom }
    section.check_whole(gate, row, brace.reach, "brace")
  }

  section
}

// Says where copy number `n` of a brace or a scroll goes. Only what's inside the section has more
// than one. An end at the section's last column, or beyond it, moves along with the last copy.
pub spec fn Section.is_placed(self, drawn: Reach, copies: Int, n: Int, placed: Reach) -> Bool {
  if @holds(drawn) {
    return placed.from == drawn.from + @shift(n) and placed.to == drawn.to + @shift(n)
  }

  placed.from == drawn.from + (if drawn.from >= @last { @shift(copies - 1) } else { 0 })
    and placed.to == drawn.to + (if drawn.to >= @last { @shift(copies - 1) } else { 0 })
}

pub spec fn Section.holds(self, reach: Reach) -> Bool { @first <= reach.from and reach.to <= @last }

pub spec fn Section.times(self, reach: Reach, copies: Int) -> Int {
  if @holds(reach) { copies } else { 1 }
}

// What's inside the section is copied with it, and what spans it is stretched.
fn Section.reaches(self, reach: Reach, copies: Int) -> List<Reach> {
  claim result.size == @times(reach, copies)
  claim every n, placed in result { @is_placed(reach, copies, n, placed) }

  bays = @last - @first
  added = (copies - 1) * bays
  match @position_of(reach) {
    :before => [reach]
    :after => [Reach { from: reach.from + added, to: reach.to + added }]
    :inside =>
      List.filled_by(copies, n => Reach { from: reach.from + n * bays, to: reach.to + n * bays })
    :spanning => [Reach { from: reach.from, to: reach.to + added }]
    :half_in => panic("marked_section refuses what's only partly in the section")
  }
}

spec fn Section.is_entering(self, reach: Reach) -> Bool { reach.from < @first < reach.to < @last }
spec fn Section.is_leaving(self, reach: Reach) -> Bool { @first < reach.from < @last < reach.to }

// Says where a rail's copies go. One that leaves the section ends, in each copy but the last, where
// the one that enters it does in the next copy.
spec fn Section.places_rail(self, gate: Gate, rail: Rail, copies: Int, placed: [Reach]) -> Bool {
  if not @is_leaving(rail.reach) {
    return placed.size == @times(rail.reach, copies)
      and every n, reach in placed { @is_placed(rail.reach, copies, n, reach) }
  }

  placed.size == copies and any entering in gate.rails {
    entering.row == rail.row and @is_entering(entering.reach) and every n, reach in placed {
      reach.from == rail.reach.from + @shift(n)
        and reach.to
          == if n == copies - 1 {
            rail.reach.to + @shift(n)
          } else {
            entering.reach.to + @shift(n + 1)
          }
    }
  }
}

fn Section.rail_reaches(self, gate: Gate, rail: Rail, copies: Int) -> List<Reach> {
  proved require is_sound(gate) and gate.rails.has(rail)
  claim @places_rail(gate, rail, copies, result)

  // Rails in a row don't overlap, so the other half of one that leaves the section enters it.
  prove every other in gate.rails {
    if other.row == rail.row and other != rail {
      not (@is_leaving(rail.reach) and @is_leaving(other.reach))
    }
  }

  (reach, bays) = (rail.reach, @last - @first)
  entering = @other_half(gate, rail) else return @reaches(reach, copies)
  if reach.from < @first { return [reach] }
  List.filled_by(copies, n => Reach {
    from: reach.from + n * bays,
    to: if n == copies - 1 { reach.to + n * bays } else { entering.to + (n + 1) * bays },
  })
}

// Says that a gate's pieces are the drawn ones, with `copies` of the section.
pub spec fn Section.repeats(self, drawn: Gate, copies: Int, gate: Gate) -> Bool {
  @repeats_columns(drawn.columns, copies, gate.columns)
    and @repeats_rails(drawn, copies, gate)
    and @repeats_braces(drawn.braces, copies, gate.braces)
    and @repeats_scrolls(drawn.scrolls, copies, gate.scrolls)
}

// Says that each bay has the rails of the drawn bay that it's a copy of, and that no rail is new.
pub spec fn Section.repeats_rails(self, drawn: Gate, copies: Int, gate: Gate) -> Bool {
  (every row in 0..drawn.row_count {
    every bay in 0..gate.columns.size {
      if has_rail_in(drawn.rails, row, @source(copies, bay)) { has_rail_in(gate.rails, row, bay) }
    }
  })
    and every rail in gate.rails {
      any one in drawn.rails {
        one.row == rail.row
          and one.stock == rail.stock
          and one.reach.from == @source(copies, rail.reach.from)
      }
    }
}

pub spec fn Section.repeats_braces(self, drawn: [Brace], copies: Int, braces: [Brace]) -> Bool {
  braces.size == drawn.sum(brace => @times(brace.reach, copies)) and every one in drawn {
    every n in 0..@times(one.reach, copies) {
      any brace in braces {
        brace == (Brace { ..one, reach: brace.reach })
          and @is_placed(one.reach, copies, n, brace.reach)
      }
    }
  }
}

spec fn Section.is_copy_of(self, drawn: Brace, copies: Int, brace: Brace) -> Bool {
  brace == (Brace { ..drawn, reach: brace.reach })
    and any n in 0..@times(drawn.reach, copies) { @is_placed(drawn.reach, copies, n, brace.reach) }
}

pub spec fn Section.repeats_scrolls(self, drawn: [Scroll], copies: Int, scrolls: [Scroll]) -> Bool {
  scrolls.size == drawn.sum(scroll => @times(scroll.reach, copies)) and every one in drawn {
    every n in 0..@times(one.reach, copies) {
      any scroll in scrolls {
        scroll == (Scroll { ..one, reach: scroll.reach })
          and @is_placed(one.reach, copies, n, scroll.reach)
      }
    }
  }
}

fn Section.repeat_columns(self, drawn: [Column], copies: Int) -> List<Column> {
  require copies >= 1
  claim @repeats_columns(drawn, copies, result)
  claim every column in drawn { result.has(column) }

  var columns = copy drawn[..@first]
  for _ in 0..copies { columns.extend(drawn[@first..@last]) }
  columns.extend(drawn[@last..])
  columns
}

fn Section.repeat_rails(self, gate: Gate, copies: Int) -> List<Rail> {
  proved require is_sound(gate) and @suits(gate) and copies >= 1
  claim @has_copies(gate, copies, gate.rails.size, result)
  claim are_in_reading_order(result)

  var rails = List<Rail>()
  for at, rail in gate.rails {
    // The rails before this one have been copied.
    invariant @has_copies(gate, copies, at, rails)

    spec before = rails
    reaches = @rail_reaches(gate, rail, copies)
    rails.append(reaches.map(reach => Rail { ..rail, reach }))
    proof adds_copies(self, gate, copies, at, reaches, before, rails)
  }

  rails.sort_by(rail => (rail.row, rail.reach.from))
  rails
}

fn Section.repeat_scrolls(self, drawn: [Scroll], copies: Int) -> List<Scroll> {
  claim @repeats_scrolls(drawn, copies, result)

  var scrolls = List<Scroll>()
  for scroll in drawn {
    for reach in @reaches(scroll.reach, copies) { scrolls.push(Scroll { ..scroll, reach }) }
  }

  scrolls
}

fn Section.repeat_braces(self, drawn: [Brace], copies: Int) -> List<Brace> {
  claim @repeats_braces(drawn, copies, result)

  var braces = List<Brace>()
  for brace in drawn {
    for reach in @reaches(brace.reach, copies) { braces.push(Brace { ..brace, reach }) }
  }

  braces
}

pub fn Section.repeat(self, gate: Gate, copies: Int) -> Gate {
  require copies >= 1
  proved require is_sound(gate) and @suits(gate)

  // Columns are copied whole, so no upright is cut or changed.
  claim every column in result.columns { gate.columns.has(column) }
  claim every column in gate.columns { result.columns.has(column) }
  claim @repeats(gate, copies, result)
  claim is_sound(result)

  // Each copy of a brace is named by the corner of the one that was drawn.
  claim every brace in result.braces {
    any one in gate.braces {
      @is_copy_of(one, copies, brace) and result.brace_place(brace) == gate.brace_place(one)
    }
  }

  repeated = Gate {
    ..gate,
    columns: @repeat_columns(gate.columns, copies),
    rails: @repeat_rails(gate, copies),
    scrolls: @repeat_scrolls(gate.scrolls, copies),
    braces: @repeat_braces(gate.braces, copies),
  }

  proof stays_sound(self, gate, copies, repeated)
  repeated
}
