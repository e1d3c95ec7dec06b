// Counts the welds. There's one wherever two pieces are joined, however many sides the bead takes.
import ./gate { Brace }
import ./junction { Junction }
import ./plan { Plan }
import ./shop { Stock }

pub data Welds {
  mitres: Int = 0,
  butts: Int = 0,
  holes: Int = 0,
  finials: Int = 0,
  scrolls: Int = 0,
  brace_ends: Int = 0,
  brace_crossings: Int = 0,
}

pub fn Welds.total(self) -> Int {
  @mitres + @butts + @holes + @finials + @scrolls + @brace_ends + @brace_crossings
}

pub fn Welds.plus(self, other: Welds) -> Welds {
  Welds {
    mitres: @mitres + other.mitres,
    butts: @butts + other.butts,
    holes: @holes + other.holes,
    finials: @finials + other.finials,
    scrolls: @scrolls + other.scrolls,
    brace_ends: @brace_ends + other.brace_ends,
    brace_crossings: @brace_crossings + other.brace_crossings,
  }
}

fn count_ends(one: Stock?, other: Stock?) -> Int { [one, other].count(arm => arm is not none) }

fn Welds.add_junction(edit self, junction: Junction) {
  match junction.joint {
    :upright_through | :rail_through => @holes += 1
    :upright_stops => @butts += count_ends(junction.arms.up, junction.arms.down)
    :rail_stops => @butts += count_ends(junction.arms.left, junction.arms.right)
    :mitre => @mitres += 1
  }
}

// Counts the pieces that the brace's center line passes over, if only at a corner. It may pass
// above or below a short one.
fn count_brace_crossings(plan: Plan, brace: Brace) -> Int {
  panel = plan.panel(brace)
  var crossings = 0
  for index in brace.reach.from + 1..brace.reach.to {
    // How far the bar's two sides are from the brace's low end.
    bar = plan.column_span(index)
    (near, far) = if brace.slope is :rising {
      (bar.start - panel.across.start, bar.end - panel.across.start)
    } else {
      (panel.across.end - bar.end, panel.across.end - bar.start)
    }

    // The line's height at each of them. Heights are multiplied by `scale`, to keep them whole.
    scale = panel.across.size()
    low = panel.up.start * scale + near * panel.up.size()
    high = panel.up.start * scale + far * panel.up.size()
    crossings += plan.fit.gate.columns[index].uprights.count(upright => {
      plan.heights.at(upright.bottom).start * scale <= high
        and low <= plan.heights.at(upright.top).end * scale
    })
  }

  crossings
}

pub fn count_welds(plan: Plan) -> Welds {
  // A scroll is welded to the upright on each side.
  var welds = Welds { scrolls: 2 * plan.fit.gate.scrolls.size }
  for column in plan.fit.gate.columns {
    welds.finials += column.uprights.count(upright => upright.has_finial)
    for junction in column.junctions {
      if junction is some(met) { welds.add_junction(met) }
    }
  }

  for brace in plan.fit.gate.braces {
    welds.brace_ends += 2
    welds.brace_crossings += count_brace_crossings(plan, brace)
  }

  welds
}
