// Writes the sheet that goes to the workshop.
import unicode
import ./fitting { Fit }
import ./gaps { between_horns_or_feet, gaps_of }
import ./pieces { Angle, Cut, End, HalfMillimeters, Kind, Piece, pieces_of }
import ./plan { Plan }
import ./shop { Shop }
import ./welds { Welds, count_welds }

// The pieces that are cut alike, and the mark to chalk on them.
data Batch { mark: Text, cut: Cut, pieces: List<Piece> }

// Counts A to Z, and then AA, AB and so on.
fn mark_for(index: Int) -> Text {
  letter = "{Char(u8('A' + index % 26))}"
  if index < 26 { letter } else { mark_for(index / 26 - 1) + letter }
}

fn batches_of(pieces: [Piece]) -> List<Batch> {
  // Each piece is counted once, with others that are cut just as it is.
  claim result.sum(batch => batch.pieces.size) == pieces.size
  claim every piece in pieces {
    any batch in result { batch.pieces.has(piece) }
  }

  claim every batch in result {
    batch.pieces == pieces.filter(piece => piece.cut == batch.cut)
  }

  groups = pieces.group_by(piece => piece.cut)
  var batches = List<Batch>()
  for cut, alike in groups {
    invariant every at, batch in batches {
      groups.entry_list()[at].key == batch.cut and groups.entry_list()[at].value == batch.pieces
    }

    batches.push(Batch { mark: mark_for(batches.size), cut, pieces: alike })
  }

  proof sum_by_groups(pieces, piece => piece.cut, groups, _ => 1)
  batches
}

fn listed(numbers: [Int]) -> Text { numbers.map(number => "{number}").join(", ") }

fn halves_text(halves: HalfMillimeters) -> Text {
  if halves % 2 == 0 { "{halves / 2}" } else { "{halves / 2}.5" }
}

fn angle_text(angle: Angle) -> Text {
  if angle % 10 == 0 { "{angle / 10}°" } else { "{angle / 10}.{angle % 10}°" }
}

fn end_text(end: End) -> Text {
  match end {
    :square => "square"
    :mitre(angle) => "mitre {angle_text(angle)}"
    :point(at_rail, at_upright) =>
      "point, {angle_text(at_rail)} at rail and {angle_text(at_upright)} at upright"
  }
}

fn ends_text(cut: Cut) -> Text {
  if cut.ends.0 is :point(_, _) { return "each a {end_text(cut.ends.0)}" }
  both = "{end_text(cut.ends.0)}, {end_text(cut.ends.1)}"
  if cut.has_finial { return "{both} with a finial" }
  if cut.has_parallel_mitres { "{both}, sloping the same way" } else { both }
}

// Returns the names of the piece and of what it's cut from.
fn names(kind: Kind, shop: Shop) -> (Text, Text) {
  match kind {
    :upright(stock) => ("upright", "{shop.width(stock)} {stock.name}")
    :rail(stock) => ("rail", "{shop.width(stock)} {stock.name}")
    :brace(slope, face, size) => {
      slash = if slope is :rising { "/" } else { "\\" }
      ("brace {slash}, {if face is :front { "in front" } else { "behind" }}", "{size} brace")
    }
    :scroll(shape, width) => ("{shape.title}, {width} wide", "strip")
  }
}

fn widest_text(fit: Fit, limit: Int) -> Text {
  widest = gaps_of(fit.gate).map(gap => fit.width_of(gap)).max() else panic("a rail spans a gap")
  text = "{widest} at any height, with a limit of {limit}"
  if between_horns_or_feet(fit.gate) is some(gap) and fit.width_of(gap) > widest {
    return "{text}, apart from {fit.width_of(gap)} between horns or feet"
  }

  text
}

fn fit_section(plan: Plan) -> Text {
  (shop, fit) = (plan.shop, plan.fit)
  metal = fit.edges.sum(span => span.size())
  bays = List.filled_by(fit.edges.size - 1, at => fit.edges[at + 1].start - fit.edges[at].end)
  repeats = if fit.copies > 1 { ", with the marked section {fit.copies} times" } else { "" }
  parts = "hinge {shop.hinge} + uprights {metal} + gaps {bays.sum()} + latch {shop.latch}"
  """
    Gate     {plan.column_span(bays.size).end} mm wide and {plan.opening.height} mm high{repeats}
    Opening  {plan.opening.width} = {parts}
    Gaps     {listed(bays)}
    Widest   {widest_text(fit, shop.max_gap)}

    """
}

fn cut_section(batches: [Batch], shop: Shop) -> Text {
  var rows: List<List<Text>> = [["Mark", "Count", "Piece", "Stock", "Length", "Ends"]]
  for batch in batches {
    (piece, stock) = names(batch.cut.kind, shop)
    rows.push([
      batch.mark,
      "{batch.pieces.size}",
      piece,
      stock,
      "{batch.cut.length}",
      ends_text(batch.cut),
    ])
  }

  unicode.format_table(rows, [:left, :right, :left, :left, :right])
}

fn hole_section(batches: [Batch], shop: Shop) -> Text? {
  var rows = List<List<Text>>()
  for batch in batches {
    holes = batch.cut.holes
    if holes.is_empty() { continue }
    is_thin = batch.cut.kind is :rail(:bar)  // A thin upright is never drilled.
    note = if is_thin { " (as wide as the stock: punch hot, or use deeper bar)" } else { "" }
    rows.push([batch.mark, holes.map(halves_text).join(", ") + note])
  }

  if rows.is_empty() { return none }
  "Holes for {shop.bar} bar, to their centers from the left or bottom end\n"
    + unicode.format_table(rows, [])
}

fn place_section(batches: [Batch]) -> Text {
  var rows = List<List<Text>>()
  for batch in batches {
    note = if batch.cut.kind is :scroll(_, _) { " (the height is to its middle)" } else { "" }
    for up, level in batch.pieces.group_by(piece => piece.up) {
      rows.push([batch.mark, "{up} up", "{listed(level.map(piece => piece.across))} across{note}"])
    }
  }

  "Places, from the gate's bottom left to each piece's\n"
    + unicode.format_table(rows, [:left, :right])
}

fn weld_section(welds: Welds) -> Text {
  kinds = [
    (welds.mitres, "mitres"),
    (welds.butts, "butt joints"),
    (welds.holes, "holes"),
    (welds.finials, "finials"),
    (welds.scrolls, "scroll sides"),
    (welds.brace_ends, "brace ends"),
    (welds.brace_crossings, "brace crossings"),
  ]
  parts = kinds.filter(kind => kind.0 > 0).map(((count, name)) => "{name} {count}")
  "Welds    {welds.total()} = {parts.join(" + ")}\n"
}

pub fn sheet(plan: Plan) -> Text {
  batches = batches_of(pieces_of(plan))
  var sections: List<Text> = [fit_section(plan), cut_section(batches, plan.shop)]
  if hole_section(batches, plan.shop) is some(holes) { sections.push(holes) }
  sections.push(place_section(batches))
  sections.push(weld_section(count_welds(plan)))
  sections.join("\n")
}

expect [0, 25, 26, 27, 701, 702].map(mark_for) == ["A", "Z", "AA", "AB", "ZZ", "AAA"]
expect halves_text(295) == "147.5"
expect angle_text(707) == "70.7°"
