# Notes

## Open questions
- Does the gap limit cover the space between the gate and its posts? The spec says "between upright
  bars", so the hinge and latch clearances are used as the shop states them, even above the limit.
  Nor is the space above or below a short outermost upright measured, or a break in one. So a row
  that's cut short, as by a stray `#`, can leave a hole of any size at the latch side. Should a break
  in an outermost upright be refused?
- Does the limit hold among the spears above the top rail? We took the safer reading, so it does.
  The only space that's let off is between the two stiles, the tubes at the gate's edges, where they
  stand alone above the top rail or below the bottom one, as horns and feet do. A tube between them
  can't be told from a picket, so the limit holds beside its horn or foot. Should it?
- The spec gives no shapes for scrolls, so the shop states how much strip each kind takes for its
  width. The program doesn't know how tall a scroll or a finial is, and can't tell if one has room.
- May a scroll or a finial be in a brace's panel? It's accepted, since a brace lies against the bars'
  faces. But the program knows no depths, so it can't tell if a deep one would be in the brace's way.
- May a thin bar pass through a thin rail? It's accepted, though the hole is as wide as the rail's own
  stock. That suits a rail that's punched hot or is deeper than it's high, but a drill would cut a
  square one in two. It could be refused, as a tube through a tube is.
- May a brace end in a corner of two thin bars? It's cut to the clear diagonal, as in a corner of tube.
  But if it lies against the faces of other thin bars, it only meets that corner at an edge. It could
  be cut longer to lap the corner, or be refused.

## Rules that must always hold
1. A bar that passes through a rail stays one piece, and the rail gets a hole where it crosses.
2. No gap between upright bars is wider than the shop's limit, at any height. That includes the
   wider gaps above short bars.
3. Bar widths, gaps and clearances add up to the opening exactly, in whole millimeters.
4. Pieces cut to the list go together: one that stops against another just touches it, and no two
   take up the same space.
5. All that's drawn is on the list. A drawing that can't be read or built is refused, with the place
   of the mistake, and no list is printed.

## Other rules
- Sizes go up to 1,000,000 mm. `bar` has to be thinner than `tube`, and a scroll's percentage is at
  least 100. No setting has a default.
- A file holds one leaf, with at most one section, which is used at least once.
- Each column of the drawing keeps to one stock, and so do each row's rails. A rail ends at a junction
  mark, marks can't touch, and every upright and rail has to be joined to the rest.
- A tube can't pass through a tube.
- Neighboring columns of uprights have equal gaps, to within a millimeter and at least 1 mm wide.
  Braces, scrolls and rails don't count toward closing a gap. So the limit holds in a rail's own row,
  even between uprights that stand side by side nowhere else, or only as horns.
- A gap is judged by its exact share of the opening, before rounding. So one that would only keep the
  limit by being rounded down counts as too wide.
- The sheet's `Widest` line also gives the space between horns or feet, if that's wider than any gap.
- A free end in a row that has a rail is level with that rail's far face.
- Rails that run into and out of the section in one row join up from each copy to the next. Any other
  rail, brace or scroll that's only partly in the section is refused.
- A scroll can't have a finial in its gap, in its own row. Nor can it be in the gate's top or bottom
  row, where it would stick out past the height that was ordered.
- A brace lies against the thin bars, a `/` in front and a `\` behind, and is welded to each one that
  its center line crosses once it's fitted. Its panel can't hold a rail, a tube or a brace that slopes
  the same way, or be narrower or lower than the brace is wide.
- A brace's length is rounded down, and a scroll's strip up. Angles are given to a tenth of a degree,
  and a hole's center to half a millimeter.
- Each joint is one weld, however many sides it has. A scroll takes two, and a finial one.
