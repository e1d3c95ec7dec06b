# Iron bars from gate drawings

This command is for a wrought iron shop. It reads a gate that's drawn in text, fits it to a measured
opening, and prints a sheet of every piece to cut and weld, with lengths, end angles, holes, places and
a count of welds. All sizes are in millimeters.

## Drawing a gate
A file has the shop's settings and one drawing, with the hinges on the left. The drawing isn't to
scale, and `#` begins a comment. This is examples/garden.gate:

```
# A garden gate with spears, a band of scrolls and a brace.
tube     40
bar      14
brace    25
max-gap  100
hinge    30
latch    10
s-scroll 450

    ^   ^
    |   |
*===+===+===*  120 down
H S | S | S H
T===+===+===T  330 down
H   |   |  /H
H   |   | / H
H   |   |/  H
H   |   |   H
H   |  /|   H
H   | / |   H
H   |/  |   H
H   |   |   H
H  /|   |   H
H / |   |   H
H/  |   |   H
*===T===T===*
    [   ]
```

| Draw | For |
|-|-|
| `H` `=` | frame tube, upright and level |
| `\|` `-` | thin bar, upright and level |
| `+` | a thin bar that passes through. An upright goes through any rail, and a thin rail goes through an upright tube. |
| `T` | a piece that stops against one that goes on. If both go on or both end, a thin upright is the one that stops, and otherwise the rail is. |
| `*` | a mitred corner |
| `/` `\` | a brace from one junction's corner to another's, moving one column for each row. Draw the bar where it crosses one, and `X` where it crosses another brace. |
| `S` `C` `@` | an S scroll, a C scroll or a spiral, which fills the gap between the uprights on each side |
| `^` | a finial, on the top end of an upright |
| `[` `]` | the section to repeat, marked on a line above or below the drawing, at two uprights that are drawn alike |
| `150 up` `150 down` | after a row, the distance from the gate's bottom to its underside, or from the gate's top to its top. Other rows are spaced evenly. |

Each setting is a name and a whole number. Metal is measured as it's seen from the front.

| Setting | What it is |
|-|-|
| `tube`, `bar` | the widths of the frame tube and the thin bar |
| `max-gap` | the widest gap that the shop allows between uprights |
| `hinge`, `latch` | the clearance to the post on each side |
| `brace` | the width of a brace, if any is drawn |
| `s-scroll`, `c-scroll`, `spiral` | the strip that a scroll takes, as a percentage of its width, if any is drawn |

The gate gets the fewest copies of the section that keep every gap within `max-gap`. Rails and braces
that span the section are stretched, and then the uprights are spaced evenly. An upright may be short,
as in examples/dog-bars.gate, and an inner one may have a break between two of its pieces.

## Printing the sheet
`--width` is the opening from post to post, and `--height` is the gate's own, without its finials.

    stet build
    tmp/main examples/garden.gate --width 1000 --height 1200

That prints:

```
Gate     960 mm wide and 1200 mm high, with the marked section 6 times
Opening  1000 = hinge 30 + uprights 178 + gaps 782 + latch 10
Gaps     98, 98, 97, 98, 98, 98, 97, 98
Widest   98 at any height, with a limit of 100

Mark  Count  Piece              Stock     Length  Ends
A         1  rail               40 tube      960  mitre 45°, mitre 45°
B         1  rail               40 tube      880  square, square
C         1  rail               40 tube      960  mitre 45°, mitre 45°
D         2  upright            40 tube     1080  mitre 45°, mitre 45°
E         7  upright            14 bar      1160  square, square with a finial
F         1  brace /, in front  25 brace    1182  each a point, 48.1° at rail and 41.9° at upright
G         6  S scroll, 98 wide  strip        441  square, square
H         2  S scroll, 97 wide  strip        437  square, square

Holes for 14 bar, to their centers from the left or bottom end
A  145, 257, 368, 480, 592, 704, 815
B  105, 217, 328, 440, 552, 664, 775

Places, from the gate's bottom left to each piece's
A  1040 up  0 across
B   830 up  40 across
C     0 up  0 across
D     0 up  0, 920 across
E    40 up  138, 250, 361, 473, 585, 697, 808 across
F    40 up  40 across
G   955 up  40, 152, 375, 487, 599, 822 across (the height is to its middle)
H   955 up  264, 711 across (the height is to its middle)

Welds    59 = mitres 4 + butt joints 9 + holes 14 + finials 7 + scroll sides 16 + brace ends 2 + brace crossings 7
```

Lengths go to the long points, and angles are measured from a square cut. A drill would cut a thin
rail in two, so the sheet says to punch its holes hot or to use deeper bar.

The command exits with 1 if the drawing is wrong or can't be fitted, with 2 for a bad command line or
a file that can't be read, and with 3 if output was lost. NOTES.md has the finer rules.

### A pair of leaves
    tmp/main examples/drive.gate --width 3000 --height 1200 --pair
    tmp/main examples/drive.gate --width 3000 --height 1200 --pair --left 1000

`--pair` makes two leaves. The drawing is the left one, and the right is its mirror image, in which a
brace slopes the other way but stays on the same face. Each leaf is measured from its own hinge side.
`hinge` applies at each post, and `latch` is the clearance between the leaves, called the meeting.
`max-gap` holds across the meeting too, so garden.gate, whose spears rise above its frame, is refused
at this width.

The leaves are equal, and an odd millimeter goes to the meeting. `--left MM` instead makes unequal leaves
whose gaps match, with the left about MM wide. It needs a marked section, and a size below `--width`.

### Matching a railing
    tmp/main examples/garden.gate --width 1000 --height 1200 --gap 82

`--gap MM` takes the number of copies that brings the average gap nearest to MM while keeping
`max-gap`, and on a tie the fewer. Short bars count toward the average, and with `--left` it's taken
over both leaves. It needs a marked section. If a gate is refused that would be built without the
option, the message ends with `; it fits without --gap`.

## What's proved
The proofs start once the file and the options have been read, and end at the list of pieces that the
sheet is written from. They hold for every gate that's accepted, and for each leaf of a pair.

- **A bar that passes through stays one piece,** at every `+` and every copy of it. The piece that it
  passes through has a hole centered on it, and no upright or rail has any other hole.
- **No gap is over the limit.** At any height, two uprights with only air between them are at most
  `max-gap` apart, even across a meeting. Only the stiles, the tubes at the gate's two edges, are let
  off, where they stand alone above all the rails or below them all, as horns or feet. Across a
  meeting, that means the two hinge stiles.
- **The widths add up.** Uprights, gaps and clearances make the opening exactly, in whole millimeters.
  The gaps between neighboring columns are all within a millimeter of each other, in both leaves of a
  pair. A meeting is `latch`, or for equal leaves at most a millimeter more.
- **No break is open to the side.** Each outermost upright is one piece, and a break in any other has an
  upright on each side for its whole height, counting the thickness of a rail that one stops against.
- **The uprights and rails go together.** One that stops ends exactly at the face of a piece that covers
  its whole end, and at a mitre both reach the outer corner. No two take up the same space, except at a
  hole or a mitre. All are within the gate's size, and a row with a note is where its note says.
- **All that's drawn is on the list,** with the section repeated, and each piece is counted once when
  like pieces are given a mark. Mirroring a piece changes nothing but a brace's slope.
- **A brace fits its panel,** the clear rectangle between its corners. Its length is the diagonal,
  rounded down. The panel is at least as wide and high as the brace is wide, and holds no rail, no tube
  and no other brace of that slope. If it holds any part of a thin upright, the brace meets tube at each
  end. Each copy of a brace keeps the place in the file where its top corner is drawn.
- **A scroll is as wide as its gap,** and its strip is the shop's percentage of that, rounded up. It's
  centered on its row, which is above the gate's bottom and below its top.
- **`--gap` gives the nearest average,** among the numbers of copies that fit and that its search judges
  to keep the limit, and a tie goes to the fewer. With `--left`, that's proved only of the total that's
  picked. It changes no width, clearance or height of a single gate or of equal leaves.
- **No sheet is printed for a drawing that's refused.**

## What's only tested
- Reading the file and the command line, looking up a symbol in the drawing, and passing the options on
  are only tested. A program that ignored `--gap` or `--left` could meet the proofs.
- Writing the sheet is only tested, including its `Opening`, `Gaps` and `Widest` lines, the angles
  and slopes of cuts, the count of welds, and which leaf is mirrored.
- No proof says that a gate which can be built is accepted, so a program that refused everything would
  meet them all. Tests check that, and the words and place of each refusal.
- Tests check that a gate has the fewest copies, that `--gap` never wrongly rules a number out, and that
  `--left` builds the right total of copies with the nearest split.
- Tests check that the frame is all joined and reaches the full height, that rows with no note are spaced
  evenly, that a brace has an upright and a rail at each end, that a scroll has nothing in its way, and
  that no brace or scroll is added to those drawn.
- The program isn't proved free of crashes or hangs. Its indexes and arithmetic are checked as it runs,
  and so is that each rail, brace, scroll and section ends to the right of where it begins.

The tests draw many thousands of gates, lay out the pieces from each printed sheet as a welder would,
and measure the result. They also compare the numbers of copies with those that a slow model finds.
`stet prove` runs the proofs, and `stet test --scripts` the tests. AGENTS.md is a guide to the code.

## Limits
- The shop has to check that a scroll or a finial has room in height and depth. Nothing here does,
  beyond its own row, and one in a brace's panel is accepted.
- `max-gap` is only measured between two uprights. It doesn't cover the clearance to a post, or the
  space above or below a short outermost upright, except at a meeting. Horns and feet can be any length.
- A symbol lost from an inner upright is read as a break. That's measured as a gap, and copies are added
  to close it.
- Equal leaves whose `latch` equals `max-gap` are refused when an odd millimeter goes to the meeting.
- `--left` and `--gap` go by whole copies, with at least one in each leaf, so the result can be far from
  the size that was asked for. The sheet gives the real sizes, with no warning.
- If the number of copies that `--gap` takes leaves a brace too small a panel, an upright loose or the
  meeting too wide, the gate is refused, and no other number is tried.
- A drawing far beyond a real gate can take gigabytes, and time grows with the square of its rails.
