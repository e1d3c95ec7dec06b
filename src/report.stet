// Writes the sheet that goes to the workshop.
import unicode
import ./batching { Batch, batches_in_leaf, batches_of, shared_batches }
import ./fitting { Fit }
import ./gaps { Space, between_horns_or_feet, gaps_of, widest_limited }
import ./meeting { gaps_across }
import ./pair { Pair }
import ./pieces { Angle, Cut, End, HalfMillimeters, Kind, pieces_of }
import ./plan { Plan }
import ./shop { Shop }
import ./welds { Welds, count_welds }

fn listed(numbers: [Int]) -> Text { numbers.map(number => "{number}").join(", ") }

fn halves_text(halves: HalfMillimeters) -> Text {
  if halves % 2 == 0 { "{halves / 2}" } else { "{halves / 2}.5" }
}

fn angle_text(angle: Angle) -> Text {
  if angle % 10 == 0 { "{angle / 10}°" } else { "{angle / 10}.{angle % 10}°" }
}

fn end_text(end: End) -> Text {
  match end {
    :square => "square"
    :mitre(angle) => "mitre {angle_text(angle)}"
    :point(at_rail, at_upright) =>
      "point, {angle_text(at_rail)} at rail and {angle_text(at_upright)} at upright"
  }
}

fn ends_text(cut: Cut) -> Text {
  if cut.ends.0 is :point(_, _) { return "each a {end_text(cut.ends.0)}" }
  both = "{end_text(cut.ends.0)}, {end_text(cut.ends.1)}"
  if cut.has_finial { return "{both} with a finial" }
  if cut.has_parallel_mitres { "{both}, sloping the same way" } else { both }
}

// Returns the names of the piece and of what it's cut from.
fn names(kind: Kind, shop: Shop) -> (Text, Text) {
  match kind {
    :upright(stock) => ("upright", "{shop.width(stock)} {stock.name}")
    :rail(stock) => ("rail", "{shop.width(stock)} {stock.name}")
    :brace(slope, face, size) => {
      slash = if slope is :rising { "/" } else { "\\" }
      ("brace {slash}, {if face is :front { "in front" } else { "behind" }}", "{size} brace")
    }
    :scroll(shape, width) => ("{shape.title}, {width} wide", "strip")
  }
}

// A leaf's widest gap, and the space between its horns or feet if they stand alone.
fn widest_in(fit: Fit) -> List<Space> {
  widest = gaps_of(fit.gate).map(gap => fit.width_of(gap)).max() else panic("a rail spans a gap")
  var spaces: List<Space> = [Space { width: widest, is_let_off: false }]
  if between_horns_or_feet(fit.gate) is some(gap) {
    spaces.push(Space { width: fit.width_of(gap), is_let_off: true })
  }

  spaces
}

fn widest_text(spaces: [Space], limit: Int) -> Text {
  widest = widest_limited(spaces) else panic("a rail spans a gap")
  text = "{widest} at any height, with a limit of {limit}"
  if spaces.map(space => space.width).max() is some(horns) and horns > widest {
    return "{text}, apart from {horns} between horns or feet"
  }

  text
}

fn metal_of(fit: Fit) -> Int { fit.spans.sum(span => span.size()) }

fn bays_of(fit: Fit) -> List<Int> {
  List.filled_by(fit.spans.size - 1, at => fit.spans[at + 1].start - fit.spans[at].end)
}

fn copies_text(fit: Fit) -> Text {
  if fit.copies > 1 { ", with the marked section {fit.copies} times" } else { "" }
}

fn fit_section(plan: Plan) -> Text {
  (shop, fit) = (plan.shop, plan.fit)
  (metal, bays, times) = (metal_of(fit), bays_of(fit), copies_text(fit))
  parts = "hinge {shop.hinge} + uprights {metal} + gaps {bays.sum()} + latch {shop.latch}"
  """
    Gate     {plan.column_span(bays.size).end} mm wide and {plan.opening.height} mm high{times}
    Opening  {plan.opening.width} = {parts}
    Gaps     {listed(bays)}
    Widest   {widest_text(widest_in(fit), shop.max_gap)}

    """
}

fn pair_fit_section(pair: Pair) -> Text {
  (shop, left, right) = (pair.left.shop, pair.left.fit, pair.right.fit)
  (left_bays, right_bays) = (bays_of(left), bays_of(right))
  metal = metal_of(left) + metal_of(right)
  air = left_bays.sum() + right_bays.sum()
  parts = "hinges {2 * shop.hinge} + uprights {metal} + gaps {air} + meeting {pair.meeting}"
  spaces = widest_in(left) + widest_in(right) + gaps_across(left, pair.meeting, right)
  """
    Gate     a pair, {pair.opening.height} mm high
    Left     {pair.left.column_span(left_bays.size).end} mm wide{copies_text(left)}
    Right    {pair.right.column_span(right_bays.size).end} mm wide and mirrored{copies_text(right)}
    Opening  {pair.opening.width} = {parts}
    Gaps     left, from its hinge: {listed(left_bays)}
    Gaps     right, from its hinge: {listed(right_bays)}
    Widest   {widest_text(spaces, shop.max_gap)}

    """
}

fn cut_section(batches: [Batch], shop: Shop) -> Text {
  var rows: List<List<Text>> = [["Mark", "Count", "Piece", "Stock", "Length", "Ends"]]
  for batch in batches {
    (piece, stock) = names(batch.cut.kind, shop)
    rows.push([
      batch.mark,
      "{batch.pieces.size}",
      piece,
      stock,
      "{batch.cut.length}",
      ends_text(batch.cut),
    ])
  }

  unicode.format_table(rows, [:left, :right, :left, :left, :right])
}

fn hole_section(batches: [Batch], shop: Shop, side: Str) -> Text? {
  var rows = List<List<Text>>()
  for batch in batches {
    holes = batch.cut.holes
    if holes.is_empty() { continue }
    is_thin = batch.cut.kind is :rail(:bar)  // A thin upright is never drilled.
    note = if is_thin { " (as wide as the stock: punch hot, or use deeper bar)" } else { "" }
    rows.push([batch.mark, holes.map(halves_text).join(", ") + note])
  }

  if rows.is_empty() { return none }
  "Holes for {shop.bar} bar, to their centers from the {side} or bottom end\n"
    + unicode.format_table(rows, [])
}

fn place_section(heading: Str, batches: [Batch]) -> Text {
  var rows = List<List<Text>>()
  for batch in batches {
    note = if batch.cut.kind is :scroll(_, _) { " (the height is to its middle)" } else { "" }
    for up, level in batch.pieces.group_by(piece => piece.up) {
      rows.push([batch.mark, "{up} up", "{listed(level.map(piece => piece.across))} across{note}"])
    }
  }

  "{heading} to each piece's\n" + unicode.format_table(rows, [:left, :right])
}

fn weld_section(welds: Welds) -> Text {
  kinds = [
    (welds.mitres, "mitres"),
    (welds.butts, "butt joints"),
    (welds.holes, "holes"),
    (welds.finials, "finials"),
    (welds.scrolls, "scroll sides"),
    (welds.brace_ends, "brace ends"),
    (welds.brace_crossings, "brace crossings"),
  ]
  parts = kinds.filter(kind => kind.0 > 0).map(((count, name)) => "{name} {count}")
  "Welds    {welds.total()} = {parts.join(" + ")}\n"
}

pub fn sheet(plan: Plan) -> Text {
  batches = batches_of(pieces_of(plan))
  var sections: List<Text> = [fit_section(plan), cut_section(batches, plan.shop)]
  if hole_section(batches, plan.shop, "left") is some(holes) { sections.push(holes) }
  sections.push(place_section("Places, from the gate's bottom left", batches))
  sections.push(weld_section(count_welds(plan)))
  sections.join("\n")
}

pub fn pair_sheet(pair: Pair) -> Text {
  (left, right) = (pieces_of(pair.left), pieces_of(pair.right).map(piece => piece.mirrored()))
  (batches, shop) = (shared_batches(left, right), pair.left.shop)
  var sections: List<Text> = [pair_fit_section(pair), cut_section(batches, shop)]
  if hole_section(batches, shop, "hinge") is some(holes) { sections.push(holes) }
  sections.append([
    place_section("Places in the left leaf, from its bottom left", batches_in_leaf(batches, left)),
    place_section(
      "Places in the right leaf, from its bottom right",
      batches_in_leaf(batches, right),
    ),
    weld_section(count_welds(pair.left).plus(count_welds(pair.right))),
  ])

  sections.join("\n")
}

expect halves_text(295) == "147.5"
expect angle_text(707) == "70.7°"
