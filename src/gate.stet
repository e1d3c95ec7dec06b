// A gate as separate pieces, before any of them has a size.
//
// Rows are the drawing's. Columns are only those that have an upright, numbered from the hinge
// side, and the space from one column to the next is a bay.
import graph
import ./junction { Junction }
import ./problem { Place }
import ./shop { Millimeters, ScrollShape, Stock }
import ./sketch { Slope }

// `top` and `bottom` are rows.
pub data Upright { top: Int, bottom: Int, has_finial: Bool }

pub data Column {
  drawn_at: Int,  // the column of the drawing that this came from, for messages
  stock: Stock,
  uprights: List<Upright>,
  junctions: List<Junction?>,  // one for each row
}

pub fn Column.has_upright_in(self, row: Int) -> Bool {
  @uprights.any(upright => upright.top <= row <= upright.bottom)
}

pub fn Column.has_finial_in(self, row: Int) -> Bool {
  @uprights.any(upright => upright.has_finial and upright.top - 1 == row)
}

pub spec fn are_in_order(columns: [Column]) -> Bool {
  every right in 0..columns.size {
    every left in 0..right { columns[left].drawn_at < columns[right].drawn_at }
  }
}

// Returns the gate's first column that's drawn here or further right.
pub fn column_number(columns: [Column], drawn_at: Int) -> Int {
  claim 0 <= result <= columns.size
  claim if are_in_order(columns) {
    every index, column in columns {
      (column.drawn_at < drawn_at) == (index < result)
        and if column.drawn_at == drawn_at { index == result }
    }
  }

  columns.partition_point(column => column.drawn_at < drawn_at)
}

// The columns where something that lies across the gate begins and ends.
pub data Reach { from: Int, to: Int } where from < to

pub data Rail { row: Int, reach: Reach, stock: Stock }

// A scroll fills the gap between two uprights. Its strip is `percent` of that gap's width.
pub data Scroll { row: Int, reach: Reach, shape: ScrollShape, percent: Int }

// A brace's panel lies between the rails in two rows, and the uprights in two columns.
pub data Brace {
  drawn_at: Int,  // the column of the drawing that has its top corner, for messages
  top: Int,
  bottom: Int,
  reach: Reach,
  slope: Slope,
  size: Millimeters,
}

// The rails are listed from the top down, and then from the left.
pub data Gate {
  columns: List<Column>,
  rails: List<Rail>,
  scrolls: List<Scroll>,
  braces: List<Brace>,
  row_count: Int,
  first_line: Int,
}

pub fn Gate.place(self, row: Int, column: Int) -> Place {
  Place { line: @first_line + row, column: @columns[column].drawn_at + 1 }
}

// The corner at the brace's top end, as it's drawn. The gate's column there can't give that, since
// the upright between two copies of a section stands for those at both brackets.
pub fn Gate.brace_place(self, brace: Brace) -> Place {
  Place { line: @first_line + brace.top, column: brace.drawn_at + 1 }
}

// Fails unless the uprights and rails are all joined into one frame.
pub fn Gate.check_held_together(self) {
  // The rails are numbered first, and then the uprights.
  var groups = graph.UnionFind.new(), rail_at = Map<(Int, Int), Int>()
  for number, rail in @rails {
    for column in rail.reach.from..=rail.reach.to {
      // Two rails may stop against the same upright from either side.
      _ = groups.union(number, rail_at.get_or_insert((rail.row, column), number))
    }
  }

  var places = List<Place>()
  for index, column in @columns {
    for upright in column.uprights {
      for row in upright.top..=upright.bottom {
        rail = rail_at.get((row, index)) else continue
        _ = groups.union(@rails.size + places.size, rail)
      }

      places.push(@place(upright.top, index))
    }
  }

  for index, place in places {
    if groups.find(@rails.size + index) != groups.find(0) {
      fail place.problem("this upright isn't joined to the rest of the gate")
    }
  }
}
