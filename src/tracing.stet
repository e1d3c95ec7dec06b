// Recovers a gate's pieces from its drawing.
part proofs/tracing

import ./braces { trace_braces }
import ./breaks { check_breaks, breaks_are_closed, has_no_open_break, has_whole_edges }
import ./fidelity {
  has_all_that_is_drawn, has_drawn_bars_and_finials, has_drawn_scrolls, has_drawn_columns,
  has_drawn_rails, has_upright_metal, is_as_drawn, is_top_corner, is_within,
}
import ./gate { Column, Gate, Rail, Reach, Scroll, Upright, are_in_order, column_number }
import ./junction { Junction, is_read_from, junction_at }
import ./problem { Place, Problem }
import ./runs { Run, Step, is_linked, is_unbroken, runs }
import ./shop { Stock }
import ./sketch { Cell, Sketch }
import ./soundness {
  are_in_reading_order, are_stacked, ends_rail, has_its_rails, has_its_uprights,
  has_one_stock_per_row, has_stock_of_its_arms, is_sound, is_sound_column, is_sound_rail,
  is_sound_upright, junction_in, lets_rail_by, starts_rail,
}

// The ways in which a symbol can be wrong for those next to it.
table Fault    | message: Str {
  into_rail    | "this upright meets a rail with no junction mark"
  into_scroll  | "this upright runs into a scroll"
  into_brace   | "this upright runs into a brace; where they cross, draw the upright"
  above_finial | "an upright can't go on above a finial"
  lone_upright | "this upright isn't joined to the rest of the gate"
  loose_rail   | "a rail has to end at a junction mark"
  loose_finial | "a finial has to stand on the end of an upright"
}

fn fault_at(sketch: Sketch, row: Int, column: Int) -> Fault? {
  claim if result is none { is_attached(sketch, row, column) }

  cell = sketch.at(row, column)
  sides = [-1, 1]
  if cell is :upright(_) {
    for side in sides {
      next = sketch.at(row + side, column)
      if next is :rail(_) { return :into_rail }

      // Otherwise a symbol that's drawn over a bar would quietly cut it in two.
      if next is :scroll(_) { return :into_scroll }
      if next is :brace(_) | :both_braces { return :into_brace }
    }

    if sketch.at(row + 1, column) is :finial { return :above_finial }
    if sides.all(side => sketch.at(row + side, column) is not :upright(_) | :mark(_)) {
      return :lone_upright
    }
  }

  if cell is :rail(_)
      and sides.any(side => sketch.at(row, column + side) is not :rail(_) | :mark(_)) {
    return :loose_rail
  }

  if cell is :finial and sketch.at(row + 1, column) is not :upright(_) { return :loose_finial }
  none
}

// Returns the first fault in reading order.
fn first_fault(sketch: Sketch) -> (Fault, Place)? {
  claim if result is none {
    every row: Int, column: Int { is_attached(sketch, row, column) }
  }

  for row, drawn in sketch.rows {
    for column in 0..drawn.cells.size {
      if fault_at(sketch, row, column) is some(fault) { return (fault, sketch.place(row, column)) }
    }
  }

  none
}

fn upright_step(cell: Cell, junction: Junction?) -> Step {
  if junction is some(met) {
    return if met.joint.cuts_upright { :cut } else { :metal }
  }

  if cell is :upright(_) { :metal } else { :empty }
}

fn rail_step(cell: Cell, junction: Junction?) -> Step {
  if junction is some(met) {
    return if met.joint.cuts_rail { :cut } else { :metal }
  }

  if cell is :rail(_) { :metal } else { :empty }
}

// Says that one upright reaches from above this row to below it.
pub spec fn goes_through(column: Column, row: Int) -> Bool {
  any upright in column.uprights { upright.top < row < upright.bottom }
}

// Returns none if the column has no upright.
fn trace_column(sketch: Sketch, column: Int) -> Column? {
  claim if succeeds and result is some(traced) {
    traced.drawn_at == column and is_as_drawn(sketch, traced) and is_sound_column(traced)
  }

  claim if succeeds and result is none {
    every row in 0..sketch.rows.size { not has_upright_metal(sketch, row, column) }
  }

  claim if succeeds {
    every row in 0..sketch.rows.size {
      if sketch.at(row, column) is :mark(:passes) {
        result is some(traced) and traced.drawn_at == column and goes_through(traced, row)
      }
    }
  }

  var stock: Stock? = none, junctions = List<Junction?>(), steps = List<Step>()
  for row in 0..sketch.rows.size {
    invariant steps.size == row and junctions.size == row
    invariant every done in 0..row {
      is_read_from(sketch, done, column, junctions[done])
        and steps[done] == upright_step(sketch.at(done, column), junctions[done])
    }

    invariant every done in 0..row {
      if sketch.at(done, column) is :upright(drawn) { stock == drawn }
    }

    invariant every done in 0..row {
      if sketch.at(done, column) is :upright(_) { steps[done] == :metal and stock is not none }
    }

    invariant stock is none or any done in 0..row { sketch.at(done, column) is :upright(_) }

    cell = sketch.at(row, column)
    if cell is :upright(drawn) {
      if (stock else drawn) != drawn {
        fail sketch.place(row, column).problem("a column can't mix tube and bar")
      }

      stock = drawn
    }

    junction = junction_at(sketch, row, column)
    steps.push(upright_step(cell, junction))
    junctions.push(junction)
  }

  uprights = runs(steps).map(run => Upright {
    top: run.from,
    bottom: run.to,
    has_finial: sketch.at(run.from - 1, column) is :finial,
  })

  traced = Column { drawn_at: column, stock: try stock, uprights, junctions }
  prove every row in 0..steps.size {
    if traced.junctions[row] is some(met) {
      is_linked(steps, row - 1) == (met.arms.up is not none)
        and is_linked(steps, row) == (met.arms.down is not none)
        and is_unbroken(steps, row) == met.passes_upright()
    }
  }

  prove every upright in traced.uprights { is_sound_upright(traced, upright) }
  prove has_its_uprights(traced)
  traced
}

fn rails_along(steps: [Step], row: Int, stock: Stock, columns: [Column]) -> List<Rail> {
  proved require are_in_order(columns) and agree(steps, row, columns)
  claim every rail in result {
    rail.row == row and rail.stock == stock and is_sound_rail(columns, rail)
  }

  claim are_in_reading_order(result)
  claim has_its_rails(columns, result, row)
  claim every at in 0..steps.size {
    if is_unbroken(steps, at) {
      any rail in result { is_within(columns, rail.reach, at) }
    }
  }

  found = runs(steps)
  prove every run in found {
    (any column in columns { column.drawn_at == run.from and starts_rail(column, row) })
      and any column in columns { column.drawn_at == run.to and ends_rail(column, row) }
  }

  rails = found.map(run => {
    reach = Reach { from: column_number(columns, run.from), to: column_number(columns, run.to) }
    Rail { row, reach, stock }
  })

  prove every index, run in found { lies_along(columns, rails[index].reach, run) }
  rails
}

fn trace_rails(sketch: Sketch, row: Int, columns: [Column]) -> List<Rail> {
  proved require are_in_order(columns) and has_drawn_columns(sketch, columns)
  proved require every column: Int { is_attached(sketch, row, column) }
  claim if succeeds {
    every rail in result { rail.row == row and is_sound_rail(columns, rail) }
  }

  claim if succeeds {
    are_in_reading_order(result) and has_one_stock_per_row(result)
  }

  claim if succeeds { has_its_rails(columns, result, row) }
  claim if succeeds { has_drawn_rails(sketch, columns, result, row) }

  var stock: Stock? = none, steps = List<Step>()
  for column, cell in sketch.rows[row].cells {
    invariant steps.size == column
    invariant every done in 0..column {
      (steps[done] != :empty) == has_rail_metal(sketch, row, done)
        and if sketch.at(row, done) is :rail(drawn) { steps[done] == :metal and stock == drawn }
    }

    invariant every traced in columns {
      if 0 <= traced.drawn_at < column and junction_in(traced, row) is some(met) {
        (steps[traced.drawn_at] == :cut) == met.joint.cuts_rail
      }
    }

    if cell is :rail(drawn) {
      if (stock else drawn) != drawn {
        fail sketch.place(row, column).problem("a row can't mix tube and bar rails")
      }

      stock = drawn
    }

    steps.push(rail_step(cell, junction_at(sketch, row, column)))
  }

  row_stock = stock else return []
  prove every at: Int {
    if sketch.at(row, at) is :rail(drawn) { is_unbroken(steps, at) and drawn == row_stock }
  }

  prove every traced in columns {
    if junction_in(traced, row) is some(met) {
      is_linked(steps, traced.drawn_at - 1) == (met.arms.left is not none)
        and is_linked(steps, traced.drawn_at) == (met.arms.right is not none)
        and is_unbroken(steps, traced.drawn_at) == met.passes_rail()
    }
  }

  prove every at in 0..steps.size {
    if steps[at] != :empty and not is_unbroken(steps, at) {
      any traced in columns {
        traced.drawn_at == at and junction_in(traced, row) is not none
      }
    }
  }

  rails_along(steps, row, row_stock, columns)
}

fn trace_scrolls(sketch: Sketch, row: Int, columns: [Column]) -> List<Scroll> {
  proved require are_in_order(columns)
  claim if succeeds { has_drawn_scrolls(sketch, columns, result, row) }

  var scrolls = List<Scroll>()
  for drawn_at, cell in sketch.rows[row].cells {
    :scroll(shape) = cell else continue
    place = sketch.place(row, drawn_at)
    next = column_number(columns, drawn_at)
    left = columns[..next].find_last_where(column => column.has_upright_in(row))
    right = columns[next..].find_where(column => column.has_upright_in(row))
    (some(from), some(skipped)) =
      (left, right) else fail place.problem("a scroll needs an upright on each side")

    if scrolls.last()?.reach.from == from {
      fail place.problem("two scrolls can't fill the same gap")
    }

    to = next + skipped
    if columns[from + 1..to].first_where(column => column.has_finial_in(row)) is some(column) {
      fail sketch.place(row, column.drawn_at).problem("this finial is in a scroll's way")
    }

    percent = sketch.shop.scroll_percents.get(shape)
      else fail place.problem("this scroll needs the setting {shape.setting.word}")

    scrolls.push(Scroll { row, reach: Reach { from, to }, shape, percent })
  }

  scrolls
}

fn trace_columns(sketch: Sketch) -> List<Column> {
  claim if succeeds { keeps_bars_whole(sketch, result) and are_in_order(result) }
  claim if succeeds { has_drawn_columns(sketch, result) }
  claim if succeeds {
    every column in result { is_sound_column(column) }
  }

  var columns = List<Column>()
  for drawn_at in 0..sketch.width() {
    invariant every row: Int, done: Int {
      if done < drawn_at and has_upright_metal(sketch, row, done) {
        any column in columns { column.drawn_at == done }
      }
    }

    invariant every row: Int, done: Int {
      if done < drawn_at and sketch.at(row, done) is :mark(:passes) {
        any column in columns { column.drawn_at == done and goes_through(column, row) }
      }
    }

    if trace_column(sketch, drawn_at) is some(column) { columns.push(column) }
  }

  columns
}

// Says that wherever the drawing has a +, the upright there is one piece.
spec fn keeps_bars_whole(sketch: Sketch, columns: [Column]) -> Bool {
  every row: Int, drawn_at: Int {
    if sketch.at(row, drawn_at) is :mark(:passes) {
      any column in columns { column.drawn_at == drawn_at and goes_through(column, row) }
    }
  }
}

pub fn trace_gate(sketch: Sketch) -> Gate {
  claim if succeeds {
    keeps_bars_whole(sketch, result.columns) and are_in_order(result.columns)
  }

  claim if succeeds { has_all_that_is_drawn(sketch, result) }
  claim if succeeds { is_sound(result) and has_whole_edges(result.columns) }
  claim if succeeds { has_no_open_break(result.columns) }
  claim if succeeds { result.row_count == sketch.rows.size }
  claim if succeeds {
    every brace in result.braces {
      is_top_corner(sketch, result.columns, brace, result.brace_place(brace))
    }
  }

  if first_fault(sketch) is some((fault, place)) {
    // A break can leave an upright's symbol alone, and then the break is the mistake to name.
    if fault is :lone_upright { check_breaks(sketch) }
    fail place.problem(fault.message)
  }

  columns = trace_columns(sketch)
  check_breaks(sketch)
  proof finds_bars_and_finials(sketch, columns)
  var rails = List<Rail>(), scrolls = List<Scroll>()
  for row in 0..sketch.rows.size {
    invariant every rail in rails { rail.row < row and is_sound_rail(columns, rail) }
    invariant every done in 0..row { has_drawn_rails(sketch, columns, rails, done) }

    rails.append(trace_rails(sketch, row, columns))
    scrolls.append(trace_scrolls(sketch, row, columns))
  }

  prove every rail in rails { has_stock_of_its_arms(columns, rail) } by {
    has_drawn_stock(sketch, columns, rails, rail)
  }

  if rails.is_empty() { fail Problem { message: "the drawing has no rail" } }
  gate = Gate {
    columns,
    rails,
    scrolls,
    braces: trace_braces(sketch, columns),
    row_count: sketch.rows.size,
    first_line: sketch.first_line,
  }

  proof breaks_are_closed(sketch, gate)
  gate.check_held_together()
  gate
}
