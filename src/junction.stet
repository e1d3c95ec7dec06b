// Works out what a junction mark means, from the lines that reach it.
import ./problem { Place }
import ./shop { Stock }
import ./sketch { Cell, Mark, Sketch }

pub table Joint   | cuts_upright: Bool | cuts_rail: Bool {
  upright_through | false              | false  // The hole is in the rail.
  rail_through    | false              | false  // The hole is in the upright.
  upright_stops   | true               | false
  rail_stops      | false              | true
  mitre           | true               | true
}

// The stock that leaves a junction in each direction.
pub data Arms { up: Stock?, down: Stock?, left: Stock?, right: Stock? }

pub data Junction { joint: Joint, arms: Arms }

// Says that one upright goes on from above this junction to below it.
pub spec fn Junction.passes_upright(self) -> Bool {
  @arms.up is not none and @arms.down is not none and not @joint.cuts_upright
}

pub spec fn Junction.passes_rail(self) -> Bool {
  @arms.left is not none and @arms.right is not none and not @joint.cuts_rail
}

// Says that the junction has the arms that its joint needs, and that only a thin bar goes through.
pub spec fn Junction.is_proper(self) -> Bool {
  (@arms.up is not none or @arms.down is not none)
    and (@arms.left is not none or @arms.right is not none)
    and match @joint {
      :upright_through => @passes_upright() and @passes_rail() and @arms.up == :bar
      :rail_through =>
        @passes_upright() and @passes_rail() and @arms.up == :tube and @arms.left == :bar
      // Nothing is cut in two to stop against a piece that ends there.
      :upright_stops => @passes_rail() or @arms.up is none or @arms.down is none
      :rail_stops => @passes_upright() or @arms.left is none or @arms.right is none
      :mitre =>
        (@arms.up is none or @arms.down is none) and (@arms.left is none or @arms.right is none)
    }
}

spec fn is_upright_arm(cell: Cell, arm: Stock?) -> Bool {
  if cell is :upright(stock) { arm == stock } else { arm is none and cell is not :mark(_) }
}

spec fn is_rail_arm(cell: Cell, arm: Stock?) -> Bool {
  if cell is :rail(stock) { arm == stock } else { arm is none and cell is not :mark(_) }
}

// Says which piece stops at a T. It's the one that ends there, or if both or neither do, a thin
// upright.
spec fn does_upright_stop(arms: Arms) -> Bool {
  upright_ends = arms.up is none or arms.down is none
  rail_ends = arms.left is none or arms.right is none
  if upright_ends != rail_ends { upright_ends } else { (arms.up else arms.down) == :bar }
}

// Says that there's a junction just where there's a mark, with that joint and the arms around it.
pub spec fn is_read_from(sketch: Sketch, row: Int, column: Int, junction: Junction?) -> Bool {
  :mark(mark) = sketch.at(row, column) else return junction is none
  junction is some(met)
    and met.is_proper()
    and (mark is :passes) == (met.joint is :upright_through | :rail_through)
    and (mark is :corner) == (met.joint is :mitre)
    and (if mark is :stops { does_upright_stop(met.arms) == (met.joint is :upright_stops) })
    and is_upright_arm(sketch.at(row - 1, column), met.arms.up)
    and is_upright_arm(sketch.at(row + 1, column), met.arms.down)
    and is_rail_arm(sketch.at(row, column - 1), met.arms.left)
    and is_rail_arm(sketch.at(row, column + 1), met.arms.right)
}

fn upright_stock(cell: Cell) -> Stock? {
  if cell is :upright(stock) { stock } else { none }
}

fn rail_stock(cell: Cell) -> Stock? {
  if cell is :rail(stock) { stock } else { none }
}

fn joint_for(mark: Mark, arms: Arms, place: Place) -> Joint {
  (some(upright), some(rail)) = (arms.up else arms.down, arms.left else arms.right)
    else fail place.problem("a junction mark needs both an upright and a rail")

  upright_goes_on = arms.up is not none and arms.down is not none
  rail_goes_on = arms.left is not none and arms.right is not none
  match mark {
    :passes => {
      if not (upright_goes_on and rail_goes_on) {
        fail place.problem("+ needs metal on all four sides; where a piece ends, draw T")
      }

      match (upright, rail) {
        (:bar, _) => :upright_through
        (:tube, :bar) => :rail_through
        (:tube, :tube) => fail place.problem("a tube can't pass through a tube; draw T")
      }
    }
    :stops if upright_goes_on and not rail_goes_on => :rail_stops
    :stops if rail_goes_on and not upright_goes_on => :upright_stops
    // If both go on or both end, either could stop, so a thin upright does, or else the rail.
    :stops => if upright is :bar { :upright_stops } else { :rail_stops }
    :corner => {
      if upright_goes_on or rail_goes_on {
        fail place.problem("* is a corner, where one upright and one rail both end")
      }

      :mitre
    }
  }
}

// Returns none where there's no junction mark.
pub fn junction_at(sketch: Sketch, row: Int, column: Int) -> Junction? {
  claim if succeeds { is_read_from(sketch, row, column, result) }

  // Nothing is cut at a +, and there's metal on all four sides of it.
  claim if succeeds and sketch.at(row, column) is :mark(:passes) {
    result is some(junction)
      and not junction.joint.cuts_upright
      and not junction.joint.cuts_rail
      and sketch.at(row - 1, column) is :upright(_)
      and sketch.at(row + 1, column) is :upright(_)
      and sketch.at(row, column - 1) is :rail(_)
      and sketch.at(row, column + 1) is :rail(_)
  }

  :mark(mark) = sketch.at(row, column) else return none
  place = sketch.place(row, column)
  above = sketch.at(row - 1, column)
  below = sketch.at(row + 1, column)
  before = sketch.at(row, column - 1)
  after = sketch.at(row, column + 1)
  if above is :mark(_) or below is :mark(_) or before is :mark(_) or after is :mark(_) {
    fail place.problem("two junction marks touch; draw the metal between them")
  }

  arms = Arms {
    up: upright_stock(above),
    down: upright_stock(below),
    left: rail_stock(before),
    right: rail_stock(after),
  }

  Junction { joint: joint_for(mark, arms, place), arms }
}
