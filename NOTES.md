# Notes

## Open questions
- Does the gap limit cover the space between the gate and its posts? The spec says "between upright
  bars", so the hinge and latch clearances are used as the shop states them, even above the limit.
- Does the limit hold among the spears above the top rail? We took the safer reading, so it does.
  The only space that's let off is between two frame tubes that stand above the top rail or below
  the bottom one, as horns and feet do.
- The spec gives no shapes for scrolls, so the shop states how much strip each kind takes for its
  width. The program doesn't know how tall a scroll or a finial is, and can't tell if one has room.

## Rules that must always hold
1. A bar that passes through a rail stays one piece, and the rail gets a hole where it crosses.
2. No gap between upright bars is wider than the shop's limit, at any height. That includes the
   wider gaps above short bars.
3. Bar widths, gaps and clearances add up to the opening exactly, in whole millimeters.
4. Pieces cut to the list go together: one that stops against another just touches it, and no two
   take up the same space.
5. All that's drawn is on the list. A drawing that can't be read or built is refused, with the place
   of the mistake, and no list is printed.
