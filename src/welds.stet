// Counts the welds. There's one wherever two pieces are joined, however many sides the bead takes.
import ./junction { Junction }
import ./plan { Plan }
import ./shop { Stock }

pub data Welds {
  mitres: Int = 0,
  butts: Int = 0,
  holes: Int = 0,
  finials: Int = 0,
  scrolls: Int = 0,
}

pub fn Welds.total(self) -> Int { @mitres + @butts + @holes + @finials + @scrolls }

fn count_ends(one: Stock?, other: Stock?) -> Int { [one, other].count(arm => arm is not none) }

fn Welds.add_junction(edit self, junction: Junction) {
  match junction.joint {
    :upright_through | :rail_through => @holes += 1
    :upright_stops => @butts += count_ends(junction.arms.up, junction.arms.down)
    :rail_stops => @butts += count_ends(junction.arms.left, junction.arms.right)
    :mitre => @mitres += 1
  }
}

pub fn count_welds(plan: Plan) -> Welds {
  // A scroll is welded to the upright on each side.
  var welds = Welds { scrolls: 2 * plan.fit.gate.scrolls.size }
  for column in plan.fit.gate.columns {
    welds.finials += column.uprights.count(upright => upright.has_finial)
    for junction in column.junctions {
      if junction is some(met) { welds.add_junction(met) }
    }
  }

  welds
}
