# Notes

## Open questions
None.

## Rules that must always hold
1. A bar that passes through a rail stays one piece, and the rail gets a hole where it crosses.
2. No gap between upright bars is wider than the shop's limit, at any height. That includes the
   wider gaps above short bars.
3. Bar widths, gaps and clearances add up to the opening exactly, in whole millimeters.
4. Pieces cut to the list go together: one that stops against another just touches it, and no two
   take up the same space.
5. All that's drawn is on the list. A drawing that can't be read or built is refused, with the place
   of the mistake, and no list is printed.
6. On any sheet, the gate's outermost upright on each side is one piece.
7. A listed brace that has a thin upright in its panel meets tube at both ends.

## Other rules
- Sizes go up to 1,000,000 mm. `bar` has to be thinner than `tube`, and a scroll's percentage is at
  least 100. No setting has a default.
- A file holds one leaf, with at most one section, which is used at least once.
- Each column of the drawing keeps to one stock, and so do each row's rails. A rail ends at a junction
  mark, marks can't touch, and every upright and rail has to be joined to the rest.
- A break in the leftmost or rightmost column of uprights is refused at its first missing symbol, and
  of several, the first in reading order is named. A symbol that can't be read where it is, such as a
  mark with no upright, is named before a break. A break in an inner upright is measured as a gap.
- A tube can't pass through a tube. A thin bar can pass through a thin rail, and the sheet warns of it.
- The hinge and latch clearances are used as the shop states them, even above the limit. The space
  above or below a short outermost upright isn't measured.
- The limit holds among spears, and beside the horn or foot of a middle tube. Only the two stiles, the
  tubes at the gate's edges, are let off, where they stand alone above the top rail or below the
  bottom one.
- Neighboring columns of uprights have equal gaps, to within a millimeter and at least 1 mm wide.
  Braces, scrolls and rails don't count toward closing a gap. So the limit holds in a rail's own row,
  even between uprights that stand side by side nowhere else, or only as horns.
- A gap is judged by its exact share of the opening, before rounding. So one that would only keep the
  limit by being rounded down counts as too wide.
- The sheet's `Widest` line also gives the space between horns or feet, if that's wider than any gap.
- A free end in a row that has a rail is level with that rail's far face.
- Rails that run into and out of the section in one row join up from each copy to the next. Any other
  rail, brace or scroll that's only partly in the section is refused.
- A scroll's strip is a percentage of its width. The shop checks that a scroll or a finial has room in
  height and depth, so one in a brace's panel is accepted.
- A scroll can't have a finial in its gap, in its own row. Nor can it be in the gate's top or bottom
  row, where it would stick out past the height that was ordered.
- A brace lies against the thin bars, a `/` in front and a `\` behind, and is welded to each one that
  its center line crosses once it's fitted. Its panel can't hold a rail, a tube or a brace that slopes
  the same way, or be narrower or lower than the brace is wide.
- A brace that has a thin upright in its panel, and a corner of two thin bars at either end, is refused
  at its top corner. One whose panel holds no upright may end in thin corners, even where it crosses
  another brace. A finial doesn't count as part of its upright for this.
- A brace's length is rounded down, and a scroll's strip up. Angles are given to a tenth of a degree,
  and a hole's center to half a millimeter.
- Each joint is one weld, however many sides it has. A scroll takes two, and a finial one.
