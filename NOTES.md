# Notes

## Open questions
None.

## Rules that must always hold
1. A bar that passes through a rail stays one piece, and the rail gets a hole where it crosses.
2. No gap between upright bars is wider than the shop's limit, at any height. That includes the
   wider gaps above short bars, and those across the meeting of a pair.
3. Bar widths, gaps and clearances add up to the opening exactly, in whole millimeters. For a pair,
   that's both hinge clearances, both leaves and the meeting.
4. Pieces cut to the list go together: one that stops against another just touches it, and no two
   take up the same space.
5. All that's drawn is on the list. A drawing that can't be read or built is refused, with the place
   of the mistake, and no list is printed.
6. On any sheet, the gate's outermost upright on each side is one piece.
7. A listed brace that has a thin upright in its panel meets tube at both ends.
8. In a pair, the gaps between neighboring columns of uprights, in both leaves, are all within a
   millimeter of each other.
9. Each leaf of a pair keeps every rule of a single gate, and each of its pieces is listed exactly once.
10. `--gap` only chooses the repeats. It changes no clearance and no height, nor the width of a single
    gate or of equal leaves.
11. On any sheet, a break has an upright on each side of it for its whole height.
12. Each thin upright under a brace's center line is one weld.
13. A refusal that says "the brace from this corner" gives the junction mark at that brace's top end, as
    it's drawn in the file, whichever copy or leaf is at fault.

## Other rules
- Sizes go up to 1,000,000 mm. `bar` has to be thinner than `tube`, and a scroll's percentage is at
  least 100. No setting has a default.
- A file holds one leaf, with at most one section, which is used at least once.
- Each column of the drawing keeps to one stock, and so do each row's rails. A rail ends at a junction
  mark, marks can't touch, and every upright and rail has to be joined to the rest.
- A break that's open to the gate's side is refused at its first missing symbol, and of several, the
  first in reading order is named. A symbol that can't be read where it is, such as a mark with no
  upright, is named before a break. Any other break is measured as a gap.
- Beside a break, an upright that stops against a rail counts for that rail's thickness too. A finial
  doesn't count, and nor does the other leaf of a pair.
- A tube can't pass through a tube. A thin bar can pass through a thin rail, and the sheet warns of it.
- The hinge clearance, and a single gate's latch clearance, are used as the shop states them, even
  above the limit. The space above or below a short outermost upright isn't measured, except at the
  meeting of a pair.
- The limit holds among spears, and beside the horn or foot of a middle tube. Only the two stiles, the
  tubes at the gate's edges, are let off, where they stand alone above the top rail or below the
  bottom one.
- Neighboring columns of uprights have equal gaps, to within a millimeter and at least 1 mm wide.
  Braces, scrolls and rails don't count toward closing a gap. So the limit holds in a rail's own row,
  even between uprights that stand side by side nowhere else, or only as horns.
- A gap is judged by its exact share of the opening, before rounding. So one that would only keep the
  limit by being rounded down counts as too wide.
- The sheet's `Widest` line also gives the space between horns or feet, if that's wider than any gap.
- A free end in a row that has a rail is level with that rail's far face.
- Rails that run into and out of the section in one row join up from each copy to the next. Any other
  rail, brace or scroll that's only partly in the section is refused.
- A scroll's strip is a percentage of its width. The shop checks that a scroll or a finial has room in
  height and depth, so one in a brace's panel is accepted.
- A scroll can't have a finial in its gap, in its own row. Nor can it be in the gate's top or bottom
  row, where it would stick out past the height that was ordered.
- A brace lies against the thin bars, in front if it's drawn `/` and behind if it's drawn `\`, and is
  welded to each piece that its center line passes over once it's fitted. That's judged exactly, at any
  part of the piece's width, and touching a corner counts. The brace's own width doesn't count, nor does
  a finial, and the uprights at its two ends have only the brace's end welds.
- A brace's panel can't hold a rail, a tube or a brace that slopes the same way, or be narrower or lower
  than the brace is wide.
- A brace that has a thin upright in its panel, and a corner of two thin bars at either end, is refused
  at its top corner. One whose panel holds no upright may end in thin corners, even where it crosses
  another brace. A finial doesn't count as part of its upright for this.
- A brace's length is rounded down, and a scroll's strip up. Angles are given to a tenth of a degree,
  and a hole's center to half a millimeter.
- Each joint is one weld, however many sides it has. A scroll takes two, and a finial one.
- With `--left`, totals of repeats are tried from two upward, with at least one in each leaf. The air
  is shared by the leaves' numbers of gaps, with the left's rounded to the nearest millimeter, halves
  up. Of a total's splits, only the one whose left leaf is nearest the size is judged, and on a tie the
  narrower. Without `--gap`, the first total at which both leaves keep the limit is used, however far
  the left leaf then is from the size. If the opening fills up first, a gap that was too wide at the
  last total is named.
- `--gap` takes the repeats whose exact average gap is nearest the size, and on a tie the fewer, out of
  those that leave 1 mm for each gap and keep the limit. It gives no warning if it passed over nearer
  ones. With `--left` it takes the total in that way, by the average over both leaves, and judges each
  total by its one split. If none will do, the refusal is the one that's given without `--gap`.
- Only a leaf's own gaps make `--gap` pass over a number of repeats. If the one that it takes leaves a
  brace too small a panel, an upright loose or the meeting too wide, the gate is refused.
- `--gap` and `--left` need a marked section. A missing one is named after a mistake in the drawing,
  and before one in the height or the width.
- A gap across the meeting is judged as it's placed, after rounding. Repeats are never added to close
  it, or to mend anything but a leaf's own gaps.
- A meeting that's too wide is refused at the top symbol of the drawing's rightmost upright, which is
  never its finial, with the widest such gap. What refuses a leaf is named before that, the left's first.
- An opening that's too narrow for a pair is refused with the least that both leaves need.
- On a pair's sheet, marks go to rails, then uprights, braces and scrolls, with the left leaf's first
  within each. Each leaf's places are in the order of the marks. The note on horns gives the widest
  space that's let off, in either leaf or between the two hinge stiles.
