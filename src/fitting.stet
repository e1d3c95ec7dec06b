// Fits a gate to the width of its opening.
import ./gaps { Gap, gaps_of, is_gap }
import ./gate { Column, Gate }
import ./matching { is_nearest, nearest_copies }
import ./pattern { Leaf }
import ./problem { Place, Problem }
import ./section { Section }
import ./shop { Millimeters, Shop }
import ./soundness { is_sound }
import ./spacing { Span, gap_after, is_near_share, spread }

// How the number of copies of the marked section is chosen.
pub type CopyChoice =
  | fewest  // as few as keep the limit
  | exactly(Int)
  | nearest(Millimeters)  // of those that keep the limit, whichever has the nearest average gap

pub fn choice_for(target_gap: Millimeters?) -> CopyChoice {
  if target_gap is some(size) { :nearest(size) } else { :fewest }
}

// `spans` says where each of the gate's columns is, measured from the hinge post.
pub data Fit { gate: Gate, spans: List<Span>, copies: Int }

pub fn Fit.width_of(self, gap: Gap) -> Int { @spans[gap.right].start - @spans[gap.left].end }

// The columns have their stock's width and don't touch, and with the gaps and the two clearances
// they add up to the opening.
pub spec fn fills_opening(fit: Fit, shop: Shop, opening: Int) -> Bool {
  count = fit.spans.size
  count == fit.gate.columns.size
    and count >= 2
    and fit.spans[0].start == shop.hinge
    and fit.spans[count - 1].end + shop.latch == opening
    and (every i in 0..count {
      fit.spans[i].end - fit.spans[i].start
        == if fit.gate.columns[i].stock is :tube { shop.tube } else { shop.bar }
    })
    and (every i in 0..count - 1 { gap_after(fit.spans, i) >= 1 })
}

pub spec fn metal_in(columns: [Column], shop: Shop) -> Int {
  columns.sum(column => if column.stock is :tube { shop.tube } else { shop.bar })
}

// Says that each gap between neighboring columns is less than a millimeter from their average.
pub spec fn is_evenly_spaced(fit: Fit, shop: Shop, opening: Int) -> Bool {
  gaps = fit.spans.size - 1
  air = opening - shop.hinge - shop.latch - metal_in(fit.gate.columns, shop)
  every i in 0..gaps { (gap_after(fit.spans, i) * gaps - air).abs() < gaps }
}

pub spec fn keeps_limit(fit: Fit, limit: Int) -> Bool {
  fit.spans.size == fit.gate.columns.size and every level: Int, left: Int, right: Int {
    if 0 <= level < 2 * fit.gate.row_count and is_gap(fit.gate, level, left, right) {
      fit.spans[right].start - fit.spans[left].end <= limit
    }
  }
}

// Some bays side by side, and the total width of their columns.
pub data Bays { count: Int, metal: Int }

pub fn Bays.plus(self, times: Int, more: Bays) -> Bays {
  Bays { count: @count + times * more.count, metal: @metal + times * more.metal }
}

// Their width when each bay is a millimeter.
pub fn Bays.least_width(self) -> Int { @metal + @count }

pub fn all_bays(widths: [Int]) -> Bays { Bays { count: widths.size - 1, metal: widths.sum() } }

pub fn bays_in(gap: Gap, widths: [Int]) -> Bays {
  Bays { count: gap.right - gap.left, metal: widths[gap.left + 1..gap.right].sum() }
}

// What each copy of the section adds.
pub fn section_bays(section: Section, widths: [Int]) -> Bays {
  Bays { count: section.last - section.first, metal: widths[section.first..section.last].sum() }
}

// Says that a gap lies across the whole section, and so takes in each new copy. The copies are
// alike, so a gap that lies across the first lies across them all.
pub fn grows_with(gap: Gap, section: Section) -> Bool {
  gap.left < section.first and section.last < gap.right
}

// The most that a gap can measure when all of the gate's bays share `room` evenly, wherever the odd
// millimeters fall.
pub fn widest(gap: Bays, whole: Bays, room: Span) -> Int {
  gap.metal + (gap.count * (room.size() - whole.metal)).ceil_div(whole.count)
}

// Says that a gap would be within the limit if the bays could be exactly equal.
spec fn is_share_within(widths: [Int], room: Span, left: Int, right: Int, limit: Int) -> Bool {
  0 <= left < right < widths.size
    and (right - left) * (room.end - room.start - widths.sum())
      <= (limit - widths[left + 1..right].sum()) * (widths.size - 1)
}

fn is_too_wide(gap: Gap, widths: [Int], whole: Bays, room: Span, limit: Int) -> Bool {
  proved require 0 <= gap.left < gap.right < widths.size
  proved require whole.count == widths.size - 1 and whole.metal == widths.sum()
  claim result == not is_share_within(widths, room, gap.left, gap.right, limit)

  widest(bays_in(gap, widths), whole, room) > limit
}

fn first_wide_gap(gate: Gate, widths: [Int], room: Span, limit: Int) -> Gap? {
  require widths.size == gate.columns.size
  claim if result is none {
    every level: Int, left: Int, right: Int {
      if 0 <= level < 2 * gate.row_count and is_gap(gate, level, left, right) {
        is_share_within(widths, room, left, right, limit)
      }
    }
  }

  whole = all_bays(widths)
  for gap in gaps_of(gate) {
    if is_too_wide(gap, widths, whole, room, limit) { return gap }
  }

  none
}

pub fn column_widths(gate: Gate, shop: Shop) -> List<Int> {
  claim result.size == gate.columns.size and result.sum() == metal_in(gate.columns, shop)
  claim every from in 0..=result.size {
    every to in from..=result.size {
      result[from..to].sum() == metal_in(gate.columns[from..to], shop)
    }
  }

  gate.columns.map(column => Int(shop.width(column.stock)))
}

// Returns how many more copies of the section it takes to bring this gap within the limit, or none
// if the opening fills up first. More copies never put an upright into the gap, so no smaller
// number can work, and those gates needn't be built.
fn copies_to_close(gap: Bays, whole: Bays, section: Bays, room: Span, limit: Int) -> Int? {
  var added = 0, grown = whole
  while widest(gap, grown, room) > limit {
    added += 1
    grown = grown.plus(1, section)
    if grown.least_width() > room.size() { return none }
  }

  added
}

pub fn cannot_close(place: Place, limit: Int) -> Problem {
  place.problem(
    "no number of repeats brings the gap to the right of this upright within {limit} mm"
  )
}

// Repeats the section as often as `choice` says, and spaces the columns evenly. Fails unless every
// gap is within the shop's limit.
pub fn fit(
  drawn: Gate,
  section: Section?,
  shop: Shop,
  opening: Millimeters,
  choice: CopyChoice,
) -> Fit {
  require choice is :fewest or section is not none
  require if choice is :exactly(given) { given >= 1 }
  proved require is_sound(drawn) and if section is some(marked) { marked.suits(drawn) }
  claim if succeeds { is_sound(result.gate) }
  claim if succeeds {
    (every column in drawn.columns { result.gate.columns.has(column) })
      and every column in result.gate.columns { drawn.columns.has(column) }
  }

  claim if succeeds and choice is :exactly(given) { result.copies == given }
  claim if succeeds and choice is :nearest(target_gap) and section is some(marked) {
    is_nearest(
      drawn,
      marked,
      shop,
      Leaf { width: opening - shop.hinge - shop.latch, copies: result.copies },
      target_gap,
    )
  }

  claim if succeeds {
    fills_opening(result, shop, opening) and is_evenly_spaced(result, shop, opening)
  }

  claim if succeeds {
    keeps_limit(result, shop.max_gap) and result.gate.row_count == drawn.row_count
  }

  claim if succeeds {
    if section is some(marked) {
      result.copies >= 1 and marked.repeats(drawn, result.copies, result.gate)
    } else {
      result.copies == 1 and result.gate == drawn
    }
  }

  room = Span { start: shop.hinge, end: opening - shop.latch }
  settled: Int? = match choice {
    :fewest => none
    :exactly(given) => given
    // If no number keeps the limit then this is none, and the loop says what's in the way.
    :nearest(target_gap) => {
      marked = section else panic("matching a gap needs a section")
      nearest_copies(drawn, marked, shop, room.size(), target_gap)
    }
  }

  var copies = settled else 1
  loop {
    gate = if section is some(marked) { marked.repeat(drawn, copies) } else { drawn }
    widths = column_widths(gate, shop)
    whole = all_bays(widths)
    spans = spread(widths, room) else {
      least = shop.hinge + whole.least_width() + shop.latch
      fail Problem { message: "the gate needs an opening of at least {least} mm" }
    }

    // Rounding adds less than a millimeter to a gap's exact share, and the limit is a whole number,
    // so if every share is within it then so is every gap.
    gap = first_wide_gap(gate, widths, room, shop.max_gap) else return Fit { gate, spans, copies }

    place = gate.place(gap.level / 2, gap.left)
    bays = bays_in(gap, widths)
    (some(marked), none) = (section, settled) else fail place.problem(
      "the gap to the right of this upright would be {widest(bays, whole, room)} mm, "
        + "and max-gap is {shop.max_gap}"
    )

    if grows_with(gap, marked) { fail cannot_close(place, shop.max_gap) }
    added = copies_to_close(bays, whole, section_bays(marked, widths), room, shop.max_gap)
      else fail cannot_close(place, shop.max_gap)

    copies += added
  }
}
