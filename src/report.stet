// Writes the sheet that goes to the workshop. It has the same blocks for a single gate as for a
// pair.
import unicode
import ./batching { Batch, batches_in_leaf, batches_of, shared_batches }
import ./fitting { Fit }
import ./gaps { Space, between_horns_or_feet, gaps_of, widest_limited }
import ./meeting { gaps_across }
import ./pair { Pair }
import ./pieces { Angle, Cut, End, HalfMillimeters, Kind, Piece, pieces_of }
import ./plan { Plan }
import ./shop { Shop }
import ./welds { Welds, count_welds }

// How the sheet introduces a leaf's own lines.
table Side | before_gaps: Str          | before_places: Str {
  single   | ""                        | "Places, from the gate's bottom left"
  left     | "left, from its hinge: "  | "Places in the left leaf, from its bottom left"
  right    | "right, from its hinge: " | "Places in the right leaf, from its bottom right"
}

// A leaf of a pair says which pieces are its own. A single gate has them all.
data ListedLeaf { side: Side, plan: read Plan, own_pieces: [Piece]? = none }

// All that a sheet is written from, including the words that differ for a pair.
data Contents {
  shop: read Shop,
  opening: Int,
  size_lines: Text,
  hinge_clearance: Text,
  latch_clearance: Text,
  holes_from: Str,
  leaves: List<ListedLeaf>,
  across_meeting: List<Space> = [],
  batches: [Batch],
}

fn listed(numbers: [Int]) -> Text { numbers.map(number => "{number}").join(", ") }

fn halves_text(halves: HalfMillimeters) -> Text {
  if halves % 2 == 0 { "{halves / 2}" } else { "{halves / 2}.5" }
}

fn angle_text(angle: Angle) -> Text {
  if angle % 10 == 0 { "{angle / 10}°" } else { "{angle / 10}.{angle % 10}°" }
}

fn end_text(end: End) -> Text {
  match end {
    :square => "square"
    :mitre(angle) => "mitre {angle_text(angle)}"
    :point(at_rail, at_upright) =>
      "point, {angle_text(at_rail)} at rail and {angle_text(at_upright)} at upright"
  }
}

fn ends_text(cut: Cut) -> Text {
  if cut.ends.0 is :point(_, _) { return "each a {end_text(cut.ends.0)}" }
  both = "{end_text(cut.ends.0)}, {end_text(cut.ends.1)}"
  if cut.has_finial { return "{both} with a finial" }
  if cut.has_parallel_mitres { "{both}, sloping the same way" } else { both }
}

// Returns the names of the piece and of what it's cut from.
fn names(kind: Kind, shop: Shop) -> (Text, Text) {
  match kind {
    :upright(stock) => ("upright", "{shop.width(stock)} {stock.name}")
    :rail(stock) => ("rail", "{shop.width(stock)} {stock.name}")
    :brace(slope, face, size) => {
      slash = if slope is :rising { "/" } else { "\\" }
      ("brace {slash}, {if face is :front { "in front" } else { "behind" }}", "{size} brace")
    }
    :scroll(shape, width) => ("{shape.title}, {width} wide", "strip")
  }
}

// A leaf's widest gap, and the space between its horns or feet if they stand alone.
fn widest_in(fit: Fit) -> List<Space> {
  widest = gaps_of(fit.gate).map(gap => fit.width_of(gap)).max() else panic("a rail spans a gap")
  var spaces: List<Space> = [Space { width: widest, is_let_off: false }]
  if between_horns_or_feet(fit.gate) is some(gap) {
    spaces.push(Space { width: fit.width_of(gap), is_let_off: true })
  }

  spaces
}

fn widest_text(spaces: [Space], limit: Int) -> Text {
  widest = widest_limited(spaces) else panic("a rail spans a gap")
  text = "{widest} at any height, with a limit of {limit}"
  if spaces.map(space => space.width).max() is some(horns) and horns > widest {
    return "{text}, apart from {horns} between horns or feet"
  }

  text
}

fn gap_widths(fit: Fit) -> List<Int> {
  List.filled_by(fit.spans.size - 1, at => fit.spans[at + 1].start - fit.spans[at].end)
}

fn copies_text(fit: Fit) -> Text {
  if fit.copies > 1 { ", with the marked section {fit.copies} times" } else { "" }
}

fn width_text(plan: Plan) -> Text { "{plan.column_span(plan.fit.spans.size - 1).end} mm wide" }

fn fit_block(contents: Contents) -> Text {
  var metal = 0, air = 0, gap_lines = "", spaces = copy contents.across_meeting
  for leaf in contents.leaves {
    widths = gap_widths(leaf.plan.fit)
    metal += leaf.plan.fit.spans.sum(span => span.size())
    air += widths.sum()
    gap_lines += "Gaps     {leaf.side.before_gaps}{listed(widths)}\n"
    spaces.append(widest_in(leaf.plan.fit))
  }

  parts = "{contents.hinge_clearance} + uprights {metal} + gaps {air} + {contents.latch_clearance}"
  contents.size_lines
    + "Opening  {contents.opening} = {parts}\n"
    + gap_lines
    + "Widest   {widest_text(spaces, contents.shop.max_gap)}\n"
}

fn cut_block(batches: [Batch], shop: Shop) -> Text {
  var rows: List<List<Text>> = [["Mark", "Count", "Piece", "Stock", "Length", "Ends"]]
  for batch in batches {
    (piece, stock) = names(batch.cut.kind, shop)
    rows.push([
      batch.mark,
      "{batch.pieces.size}",
      piece,
      stock,
      "{batch.cut.length}",
      ends_text(batch.cut),
    ])
  }

  unicode.format_table(rows, [:left, :right, :left, :left, :right])
}

fn hole_block(batches: [Batch], shop: Shop, first_end: Str) -> Text? {
  var rows = List<List<Text>>()
  for batch in batches {
    holes = batch.cut.holes
    if holes.is_empty() { continue }
    is_thin = batch.cut.kind is :rail(:bar)  // A thin upright is never drilled.
    note = if is_thin { " (as wide as the stock: punch hot, or use deeper bar)" } else { "" }
    rows.push([batch.mark, holes.map(halves_text).join(", ") + note])
  }

  if rows.is_empty() { return none }
  "Holes for {shop.bar} bar, to their centers from the {first_end} or bottom end\n"
    + unicode.format_table(rows, [])
}

fn place_block(side: Side, batches: [Batch]) -> Text {
  var rows = List<List<Text>>()
  for batch in batches {
    note = if batch.cut.kind is :scroll(_, _) { " (the height is to its middle)" } else { "" }
    for up, level in batch.pieces.group_by(piece => piece.up) {
      rows.push([batch.mark, "{up} up", "{listed(level.map(piece => piece.across))} across{note}"])
    }
  }

  "{side.before_places} to each piece's\n" + unicode.format_table(rows, [:left, :right])
}

fn weld_block(leaves: [ListedLeaf]) -> Text {
  var welds = Welds {}
  for leaf in leaves { welds = welds.plus(count_welds(leaf.plan)) }
  kinds = [
    (welds.mitres, "mitres"),
    (welds.butts, "butt joints"),
    (welds.holes, "holes"),
    (welds.finials, "finials"),
    (welds.scrolls, "scroll sides"),
    (welds.brace_ends, "brace ends"),
    (welds.brace_crossings, "brace crossings"),
  ]
  parts = kinds.filter(kind => kind.0 > 0).map(((count, name)) => "{name} {count}")
  "Welds    {welds.total()} = {parts.join(" + ")}\n"
}

fn sheet_of(contents: Contents) -> Text {
  (batches, shop) = (contents.batches, contents.shop)
  var blocks: List<Text> = [fit_block(contents), cut_block(batches, shop)]
  if hole_block(batches, shop, contents.holes_from) is some(holes) { blocks.push(holes) }
  for leaf in contents.leaves {
    if leaf.own_pieces is some(pieces) {
      blocks.push(place_block(leaf.side, batches_in_leaf(batches, pieces)))
    } else {
      blocks.push(place_block(leaf.side, batches))
    }
  }

  blocks.push(weld_block(contents.leaves))
  blocks.join("\n")
}

pub fn sheet(plan: Plan) -> Text {
  batches = batches_of(pieces_of(plan))
  size = "{width_text(plan)} and {plan.opening.height} mm high"
  sheet_of(Contents {
    shop: plan.shop,
    opening: plan.opening.width,
    size_lines: "Gate     {size}{copies_text(plan.fit)}\n",
    hinge_clearance: "hinge {plan.shop.hinge}",
    latch_clearance: "latch {plan.shop.latch}",
    holes_from: "left",
    leaves: [ListedLeaf { side: :single, plan }],
    batches,
  })
}

pub fn pair_sheet(pair: Pair) -> Text {
  (left, right) = (pieces_of(pair.left), pieces_of(pair.right).map(piece => piece.mirrored()))
  batches = shared_batches(left, right)
  size_lines = """
    Gate     a pair, {pair.opening.height} mm high
    Left     {width_text(pair.left)}{copies_text(pair.left.fit)}
    Right    {width_text(pair.right)} and mirrored{copies_text(pair.right.fit)}

    """
  sheet_of(Contents {
    shop: pair.left.shop,
    opening: pair.opening.width,
    size_lines,
    hinge_clearance: "hinges {2 * pair.left.shop.hinge}",
    latch_clearance: "meeting {pair.meeting}",
    holes_from: "hinge",
    leaves: [
      ListedLeaf { side: :left, plan: pair.left, own_pieces: left },
      ListedLeaf { side: :right, plan: pair.right, own_pieces: right },
    ],
    across_meeting: gaps_across(pair.left.fit, pair.meeting, pair.right.fit),
    batches,
  })
}

expect halves_text(295) == "147.5"
expect angle_text(707) == "70.7°"
