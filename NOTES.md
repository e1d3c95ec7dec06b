# Notes

## Rules that must always hold
1. A bar that passes through a rail stays one piece, and the rail gets a hole there.
2. No gap between upright bars is wider than the shop's limit, at any height. That includes the
   wider gaps above short bars, and those across the meeting of a pair.
3. Bar widths, gaps and clearances add up to the opening exactly, in whole millimeters. For a pair,
   that's both hinge clearances, both leaves and the meeting.
4. Pieces cut to the list go together: one that stops against another just touches it, and no two
   take up the same space.
5. All that's drawn is on the list. A drawing that can't be read or built is refused, with the place
   of the mistake, and no list is printed. The place of "the brace from this corner" is the junction
   mark at that brace's top end, as it's drawn in the file, whichever copy or leaf is at fault.
6. A break has an upright on each side of it for its whole height, and the outermost upright on each
   side is one piece.
7. A brace that has a thin upright in its panel meets tube at both ends, and has one weld for each
   thin upright under its center line.
8. Each leaf of a pair keeps every rule of a single gate, and each of its pieces is listed exactly
   once. The gaps between neighboring columns of uprights, in both leaves, are all within a
   millimeter of each other.
9. `--gap` only chooses the number of copies. It changes no clearance and no height, nor the width of
   a single gate or of equal leaves.

## Other rules
### The drawing
- Sizes go up to 1,000,000 mm. `bar` has to be thinner than `tube`, and a scroll's percentage is at
  least 100. No setting has a default.
- A file holds one leaf, with at most one section, which is used at least once.
- Each column of the drawing keeps to one stock, and so do each row's rails. A rail ends at a junction
  mark, marks can't touch, a tube can't pass through a tube, and every upright and rail has to be
  joined to the rest.
- Beside a break, an upright that stops against a rail counts for that rail's thickness too. A finial
  doesn't count, and nor does the other leaf of a pair.
- A free end in a row that has a rail is level with that rail's far face.
- Rails that run into and out of the section in one row join up from each copy to the next. Any other
  rail, brace or scroll that's only partly in the section is refused.
- A scroll can't have a finial in its gap, in its own row. Nor can it be in the gate's top or bottom
  row, where it would stick out past the height that was ordered.

### Gaps and copies
- Each gap is at least 1 mm wide. Braces, scrolls and rails don't count toward closing one. So the
  limit holds in a rail's own row, even between uprights that stand side by side nowhere else, or only
  as horns.
- A leaf's gap is judged by its exact share of the opening, so one that would only keep the limit by
  being rounded down is too wide. A gap across the meeting is judged as it's placed, after rounding.
- Copies are added or passed over only for a leaf's own gaps, and never to close the meeting or to mend
  anything else.
- With `--left`, totals of copies are tried from two upward, and the first at which both leaves keep
  the limit is used. Of a total's splits, only the one whose left leaf is nearest the size is judged,
  and on a tie the narrower. The air is shared by the leaves' numbers of gaps, with the left's rounded
  to the nearest millimeter, halves up.
- `--gap` compares exact averages, among the numbers of copies that leave 1 mm for each gap and keep the
  limit. With `--left` it judges each total by that one split. If none will do, the refusal is the one
  that's given without `--gap`.

### Braces
- A brace lies against the thin bars, in front if it's drawn `/` and behind if it's drawn `\`. One whose
  panel holds no upright may end in thin corners, even where it crosses another brace.
- Its center line is over an upright if, once the gate is fitted, it passes over any part of that
  piece's width or touches a corner. The brace's own width doesn't count, and the uprights at its two
  ends have only its end welds.
- A finial is no part of its upright, either for a brace's welds or for what its ends need.

### The sheet
- Angles are given to a tenth of a degree, and a hole's center to half a millimeter.
- Each joint is one weld, however many sides it has. A scroll takes two, and a finial one.
- The `Widest` line also gives the space between horns or feet, if that's wider than any gap. For a
  pair it's the widest such space, in either leaf or between the two hinge stiles.
- Marks go to rails, then uprights, braces and scrolls, with a pair's left leaf first within each. Each
  leaf's places are in the order of the marks.

### Which refusal is given
- A mistake in the drawing is named first, then a missing section, then the height, and then the width.
  What's in a brace's panel, what its ends meet and a scroll's room are judged after those. What refuses
  a leaf is named before the meeting, the left leaf's first.
- A break that's open to the gate's side is refused at its first missing symbol, and of several, the
  first in reading order is named. A symbol that can't be read where it is, such as a mark with no
  upright, is named before a break, unless it's an upright's symbol that stands alone.
- An opening that's too narrow for a pair is refused with the least that both leaves need. If it fills
  up before `--left` finds a total, a gap that was too wide at the last total is named.
- A meeting that's too wide is refused with its widest gap, at the top symbol of the drawing's
  rightmost upright, which is never its finial.
