// Works out what a junction mark means, from the lines that reach it.
import ./problem { Place }
import ./shop { Stock }
import ./sketch { Cell, Mark, Sketch }

pub table Joint   | cuts_upright: Bool | cuts_rail: Bool {
  upright_through | false              | false  // The hole is in the rail.
  rail_through    | false              | false  // The hole is in the upright.
  upright_stops   | true               | false
  rail_stops      | false              | true
  mitre           | true               | true
}

// The stock that leaves a junction in each direction.
pub data Arms { up: Stock?, down: Stock?, left: Stock?, right: Stock? }

pub data Junction { joint: Joint, arms: Arms }

fn upright_stock(cell: Cell) -> Stock? {
  if cell is :upright(stock) { stock } else { none }
}

fn rail_stock(cell: Cell) -> Stock? {
  if cell is :rail(stock) { stock } else { none }
}

fn joint_for(mark: Mark, arms: Arms, place: Place) -> Joint {
  (some(upright), some(rail)) = (arms.up else arms.down, arms.left else arms.right)
    else fail place.problem("a junction mark needs both an upright and a rail")

  upright_goes_on = arms.up is not none and arms.down is not none
  rail_goes_on = arms.left is not none and arms.right is not none
  match mark {
    :passes => {
      if not (upright_goes_on and rail_goes_on) {
        fail place.problem("+ needs metal on all four sides; where a piece ends, draw T")
      }

      match (upright, rail) {
        (:bar, _) => :upright_through
        (:tube, :bar) => :rail_through
        (:tube, :tube) => fail place.problem("a tube can't pass through a tube; draw T")
      }
    }
    :stops if upright_goes_on and not rail_goes_on => :rail_stops
    :stops if rail_goes_on and not upright_goes_on => :upright_stops
    // At a crossing or a corner either one could stop, so a thin upright does, or else the rail.
    :stops => if upright is :bar { :upright_stops } else { :rail_stops }
    :corner => {
      if upright_goes_on or rail_goes_on {
        fail place.problem("* is a corner, where one upright and one rail both end")
      }

      :mitre
    }
  }
}

// Returns none where there's no junction mark.
pub fn junction_at(sketch: Sketch, row: Int, column: Int) -> Junction? {
  // Nothing is cut at a +, and there's metal on all four sides of it.
  claim if succeeds and sketch.at(row, column) is :mark(:passes) {
    result is some(junction)
      and not junction.joint.cuts_upright
      and not junction.joint.cuts_rail
      and sketch.at(row - 1, column) is :upright(_)
      and sketch.at(row + 1, column) is :upright(_)
      and sketch.at(row, column - 1) is :rail(_)
      and sketch.at(row, column + 1) is :rail(_)
  }

  :mark(mark) = sketch.at(row, column) else return none
  place = sketch.place(row, column)
  above = sketch.at(row - 1, column)
  below = sketch.at(row + 1, column)
  before = sketch.at(row, column - 1)
  after = sketch.at(row, column + 1)
  if above is :mark(_) or below is :mark(_) or before is :mark(_) or after is :mark(_) {
    fail place.problem("two junction marks touch; draw the metal between them")
  }

  arms = Arms {
    up: upright_stock(above),
    down: upright_stock(below),
    left: rail_stock(before),
    right: rail_stock(after),
  }

  Junction { joint: joint_for(mark, arms, place), arms }
}
