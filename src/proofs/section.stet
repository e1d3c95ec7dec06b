// Shows that repeating a section keeps a gate sound. The hard case is a rail that leaves one copy
// of the section, and ends where another rail did in the next.
part of section

// Says that a rail here would be sound among the repeated columns.
spec fn Section.is_sound_copy(
  self,
  drawn: [Column],
  copies: Int,
  row: Int,
  from: Int,
  to: Int,
) -> Bool {
  0 <= from < to < drawn.size + @shift(copies - 1)
    and drawn.get(@source(copies, from)) is some(start)
    and starts_rail(start, row)
    and drawn.get(@source(copies, to)) is some(end)
    and ends_rail(end, row)
    and every index in from + 1..to {
      drawn.get(@source(copies, index)) is some(column) and lets_rail_by(column, row)
    }
}

// Says that it's one of this rail's copies that crosses a bay of the repeated gate.
spec fn Section.answers_for(self, gate: Gate, rail: Rail, copies: Int, bay: Int) -> Bool {
  drawn = @source(copies, bay)
  (rail.reach.from <= drawn < rail.reach.to and not (@is_entering(rail.reach) and bay >= @last))
    or (@is_leaving(rail.reach) and bay >= @last and any other in gate.rails {
      other.row == rail.row and @is_entering(other.reach) and drawn < other.reach.to
    })
}

proof fn rails_are_apart(gate: Gate, one: Rail, other: Rail) {
  require is_sound(gate) and gate.rails.has(one) and gate.rails.has(other) and one.row == other.row
  claim one == other or one.reach.to <= other.reach.from or other.reach.to <= one.reach.from
}

proof fn source_in_copy(section: Section, copies: Int, n: Int) {
  require 0 <= n < copies
  claim 0 <= section.shift(n) <= section.shift(copies - 1)
  claim every index in section.first + section.shift(n)..section.last + section.shift(n) {
    section.source(copies, index) == index - section.shift(n)
  }

  claim section.source(copies, section.last + section.shift(n))
    == if n == copies - 1 { section.last } else { section.first }
}

spec fn Section.copy_at(self, copies: Int, index: Int) -> Int {
  require @first <= index < @first + @shift(copies)
  claim 0 <= result < copies and @first <= index - @shift(result) < @last
  claim @source(copies, index) == index - @shift(result)

  (index - @first) / (@last - @first)
}

// Each column's right-hand neighbor is like the one that it was drawn beside.
proof fn keeps_neighbors(section: Section, copies: Int, bay: Int) {
  require copies >= 1
  claim section.source(copies, bay + 1) == section.source(copies, bay) + 1
    or (section.source(copies, bay + 1) == section.first
      and section.source(copies, bay) + 1 == section.last)
}

// Each copy of a column has all that's drawn to its left on its left, and the same on its right.
pub proof fn keeps_sides(
  section: Section,
  drawn: [Column],
  copies: Int,
  columns: [Column],
  index: Int,
) {
  require section.last < drawn.size and copies >= 1 and 0 <= index < columns.size
  require section.repeats_columns(drawn, copies, columns)
  claim every at, column in drawn {
    (if at < section.source(copies, index) {
      any left in 0..index { columns[left] == column }
    })
      and if at > section.source(copies, index) {
        any right in index + 1..columns.size { columns[right] == column }
      }
  }

  source_in_copy(section, copies, copies - 1)

  prove every at, column in drawn {
    (if at < section.last { columns[at] == column })
      and if at >= section.first { columns[at + section.shift(copies - 1)] == column }
  }
}

proof fn copies_inside(section: Section, gate: Gate, rail: Rail, copies: Int, n: Int) {
  require section.suits(gate) and is_sound_rail(gate.columns, rail)
  require section.holds(rail.reach) and 0 <= n < copies
  claim section.is_sound_copy(
    gate.columns,
    copies,
    rail.row,
    rail.reach.from + section.shift(n),
    rail.reach.to + section.shift(n),
  )

  source_in_copy(section, copies, n)
}

proof fn moves_or_stretches(section: Section, gate: Gate, rail: Rail, copies: Int) {
  require section.suits(gate) and is_sound_rail(gate.columns, rail) and copies >= 1

  spec added = section.shift(copies - 1)
  spec (from, to) = (rail.reach.from, rail.reach.to)
  claim if from < section.first and to < section.last {
    section.is_sound_copy(gate.columns, copies, rail.row, from, to)
  }

  claim if from < section.first and to > section.last {
    section.is_sound_copy(gate.columns, copies, rail.row, from, to + added)
  }

  claim if from > section.first and to > section.last {
    section.is_sound_copy(gate.columns, copies, rail.row, from + added, to + added)
  }

  source_in_copy(section, copies, copies - 1)
}

proof fn joins_up(
  section: Section,
  gate: Gate,
  leaving: Rail,
  entering: Rail,
  copies: Int,
  n: Int,
) {
  require section.suits(gate) and leaving.row == entering.row and 0 <= n < copies - 1
  require is_sound_rail(gate.columns, leaving) and section.is_leaving(leaving.reach)
  require is_sound_rail(gate.columns, entering) and section.is_entering(entering.reach)
  claim section.is_sound_copy(
    gate.columns,
    copies,
    leaving.row,
    leaving.reach.from + section.shift(n),
    entering.reach.to + section.shift(n + 1),
  )

  source_in_copy(section, copies, n)
  source_in_copy(section, copies, n + 1)
}

proof fn copies_are_sound(section: Section, gate: Gate, rail: Rail, copies: Int, placed: [Reach]) {
  require is_sound(gate) and section.suits(gate) and gate.rails.has(rail) and copies >= 1
  require section.places_rail(gate, rail, copies, placed)
  claim every reach in placed {
    section.is_sound_copy(gate.columns, copies, rail.row, reach.from, reach.to)
  }

  moves_or_stretches(section, gate, rail, copies)
  prove every n, reach in placed {
    section.is_sound_copy(gate.columns, copies, rail.row, reach.from, reach.to)
  } by {
    if section.holds(rail.reach) { copies_inside(section, gate, rail, copies, n) }
    if section.is_leaving(rail.reach) and n < copies - 1 {
      prove every other in gate.rails {
        if other.row == rail.row and section.is_entering(other.reach) {
          section.is_sound_copy(
            gate.columns,
            copies,
            rail.row,
            rail.reach.from + section.shift(n),
            other.reach.to + section.shift(n + 1),
          )
        }
      } by {
        joins_up(section, gate, rail, other, copies, n)
      }
    }
  }
}

// Every copy starts at a copy of the rail's own first column, so no two rails' copies are the same.
proof fn copies_are_distinct(
  section: Section,
  gate: Gate,
  rail: Rail,
  copies: Int,
  placed: [Reach],
) {
  require copies >= 1 and section.places_rail(gate, rail, copies, placed)
  claim every reach in placed { section.source(copies, reach.from) == rail.reach.from }
  claim every n, reach in placed {
    every earlier in 0..n { placed[earlier].from < reach.from }
  }
}

proof fn copies_cover(
  section: Section,
  gate: Gate,
  rail: Rail,
  copies: Int,
  placed: [Reach],
  bay: Int,
) {
  require is_sound(gate) and section.suits(gate) and gate.rails.has(rail) and copies >= 1
  require section.places_rail(gate, rail, copies, placed)
  require section.answers_for(gate, rail, copies, bay)
  claim any reach in placed { reach.from <= bay < reach.to }

  source_in_copy(section, copies, 0)
  if section.first <= bay < section.first + section.shift(copies) {
    n = section.copy_at(copies, bay)
    if section.is_leaving(rail.reach) and section.source(copies, bay) < rail.reach.from {
      // This bay is crossed by the rail that left the copy before.
      prove placed[n - 1].from <= bay < placed[n - 1].to
    }
  }
}

proof fn bay_is_answered_for(section: Section, gate: Gate, copies: Int, row: Int, bay: Int) {
  require is_sound(gate) and section.suits(gate) and copies >= 1
  require has_rail_in(gate.rails, row, section.source(copies, bay))
  claim any rail in gate.rails {
    rail.row == row and section.answers_for(gate, rail, copies, bay)
  }

  prove every rail in gate.rails {
    if section.is_entering(rail.reach) {
      any other in gate.rails { other.row == rail.row and section.is_leaving(other.reach) }
    }
  } by {
    prove every other in gate.rails {
      if other.row == rail.row and other != rail { not section.is_entering(other.reach) }
    } by {
      rails_are_apart(gate, rail, other)
    }
  }
}

// Says that these are the copies of the first `count` rails, in any order.
spec fn Section.has_copies(self, gate: Gate, copies: Int, count: Int, rails: [Rail]) -> Bool {
  0 <= count <= gate.rails.size
    and (every rail in rails {
      @is_sound_copy(gate.columns, copies, rail.row, rail.reach.from, rail.reach.to)
        and any drawn in gate.rails[..count] {
          drawn.row == rail.row
            and drawn.stock == rail.stock
            and drawn.reach.from == @source(copies, rail.reach.from)
        }
    })
    and (every later, rail in rails {
      every earlier in 0..later {
        comes_before(rails[earlier], rail) or comes_before(rail, rails[earlier])
      }
    })
    and every drawn in gate.rails[..count] {
      every bay in 0..gate.columns.size + @shift(copies - 1) {
        if @answers_for(gate, drawn, copies, bay) { has_rail_in(rails, drawn.row, bay) }
      }
    }
}

proof fn adds_copies(
  section: Section,
  gate: Gate,
  copies: Int,
  at: Int,
  placed: [Reach],
  before: [Rail],
  after: [Rail],
) {
  require is_sound(gate) and section.suits(gate) and copies >= 1 and 0 <= at < gate.rails.size
  require section.has_copies(gate, copies, at, before)
  require section.places_rail(gate, gate.rails[at], copies, placed)
  require after.size == before.size + placed.size and every i, rail in before { after[i] == rail }
  require every n, reach in placed { after[before.size + n] == (Rail { ..gate.rails[at], reach }) }
  claim section.has_copies(gate, copies, at + 1, after)

  rail = gate.rails[at]
  copies_are_sound(section, gate, rail, copies, placed)
  copies_are_distinct(section, gate, rail, copies, placed)
  prove every i in before.size..after.size {
    after[i] == (Rail { ..rail, reach: placed[i - before.size] })
  }

  prove every bay in 0..gate.columns.size + section.shift(copies - 1) {
    if section.answers_for(gate, rail, copies, bay) { has_rail_in(after, rail.row, bay) }
  } by {
    copies_cover(section, gate, rail, copies, placed, bay)
  }
}

proof fn stays_sound(section: Section, drawn: Gate, copies: Int, gate: Gate) {
  require is_sound(drawn) and section.suits(drawn) and copies >= 1
  require section.repeats_columns(drawn.columns, copies, gate.columns)
  require section.has_copies(drawn, copies, drawn.rails.size, gate.rails)
  require are_in_reading_order(gate.rails) and gate.row_count == drawn.row_count
  claim is_sound(gate)
  claim section.repeats_rails(drawn, copies, gate)

  prove every row in 0..gate.row_count {
    every bay in 0..gate.columns.size {
      if has_rail_in(drawn.rails, row, section.source(copies, bay)) {
        has_rail_in(gate.rails, row, bay)
      }
    }
  } by {
    bay_is_answered_for(section, drawn, copies, row, bay)
  }

  prove every row in 0..gate.row_count { has_its_rails(gate.columns, gate.rails, row) } by {
    prove every index, column in gate.columns {
      if junction_in(column, row) is some(met) and met.arms.left is not none {
        index > 0 and has_rail_in(drawn.rails, row, section.source(copies, index - 1))
      }
    } by {
      keeps_neighbors(section, copies, index - 1)
    }
  }
}
