# Iron bars from gate drawings

Reads a gate that's drawn in text, fits it to a measured opening, and lists every piece to cut and
weld: lengths, end angles, holes, places and a weld count. All sizes are in millimeters.

    stet build
    tmp/main examples/garden.gate --width 1000 --height 1200

`--width` is the opening from post to post, and `--height` is the gate's own, without its finials.
For this drawing, examples/garden.gate,

```
# A garden gate with spears, a band of scrolls and a brace.
tube     40
bar      14
brace    25
max-gap  100
hinge    30
latch    10
s-scroll 450

    ^   ^
    |   |
*===+===+===*  120 down
H S | S | S H
T===+===+===T  330 down
H   |   |  /H
H   |   | / H
H   |   |/  H
H   |   |   H
H   |  /|   H
H   | / |   H
H   |/  |   H
H   |   |   H
H  /|   |   H
H / |   |   H
H/  |   |   H
*===T===T===*
    [   ]
```

it prints:

```
Gate     960 mm wide and 1200 mm high, with the marked section 6 times
Opening  1000 = hinge 30 + uprights 178 + gaps 782 + latch 10
Gaps     98, 98, 97, 98, 98, 98, 97, 98
Widest   98 at any height, with a limit of 100

Mark  Count  Piece              Stock     Length  Ends
A         1  rail               40 tube      960  mitre 45°, mitre 45°
B         1  rail               40 tube      880  square, square
C         1  rail               40 tube      960  mitre 45°, mitre 45°
D         2  upright            40 tube     1080  mitre 45°, mitre 45°
E         7  upright            14 bar      1160  square, square with a finial
F         1  brace /, in front  25 brace    1182  each a point, 48.1° at rail and 41.9° at upright
G         6  S scroll, 98 wide  strip        441  square, square
H         2  S scroll, 97 wide  strip        437  square, square

Holes for 14 bar, to their centers from the left or bottom end
A  145, 257, 368, 480, 592, 704, 815
B  105, 217, 328, 440, 552, 664, 775

Places, from the gate's bottom left to each piece's
A  1040 up  0 across
B   830 up  40 across
C     0 up  0 across
D     0 up  0, 920 across
E    40 up  138, 250, 361, 473, 585, 697, 808 across
F    40 up  40 across
G   955 up  40, 152, 375, 487, 599, 822 across (the height is to its middle)
H   955 up  264, 711 across (the height is to its middle)

Welds    59 = mitres 4 + butt joints 9 + holes 14 + finials 7 + scroll sides 16 + brace ends 2 + brace crossings 7
```

Lengths go to the long points, and angles are measured from a square cut. It exits with 1 if the
drawing is wrong or can't be fitted, with 2 for a bad command line or a file that can't be read, and
with 3 if output was lost.

## Drawing a gate
The hinges are on the left, and the drawing isn't to scale. `#` begins a comment.

| Draw | For |
|-|-|
| `H` `=` | frame tube, upright and level |
| `\|` `-` | thin bar, upright and level |
| `+` | a thin bar that passes through. An upright goes through any rail, and a thin rail goes through an upright tube. |
| `T` | a piece that stops against one that goes on. At a crossing or a square corner, a thin upright is the one that stops, and otherwise the rail is. |
| `*` | a mitred corner |
| `/` `\` | a brace from one junction's corner to another's, moving one column for each row. Draw the bar where it crosses one, and `X` where it crosses another brace. |
| `S` `C` `@` | an S scroll, a C scroll or a spiral, which fills the gap between the uprights on each side |
| `^` | a finial, on the top end of an upright |
| `[` `]` | on a line above or below the drawing, the section to repeat |
| `150 up` `150 down` | after a row, the distance from the gate's bottom to its underside, or from the gate's top to its top. Other rows are spaced evenly. |

The brackets go at two uprights that are drawn alike. What's between them is repeated as few times as
keeps every gap within the limit, and rails and braces that span it are stretched. Then the uprights
are spaced evenly. examples/dog-bars.gate has a section with short bars in it.

Each setting is a name and a whole number on its own line. Metal is measured as it's seen from the
front.

| Setting | What it is |
|-|-|
| `tube`, `bar` | the widths of the frame tube and the thin bar |
| `max-gap` | the widest gap that the shop allows between uprights |
| `hinge`, `latch` | the clearance to the post on each side |
| `brace` | the width of a brace, if any is drawn |
| `s-scroll`, `c-scroll`, `spiral` | the strip that a scroll takes, as a percentage of its width, if any is drawn |

## What's proved, and what's tested
These are proved for every drawing that's accepted:
- Wherever the drawing has a `+`, the upright there is recovered as one piece, and repeating the
  section doesn't cut or change an upright. That the rail there is whole is only tested.
- In the fitted gate, no gap between neighboring uprights is over the limit, in any row of the drawing
  or between any two. Two tubes that stand above the top rail or below the bottom one are let off.
  Finding those two rails, and turning rows into heights, are only tested.
- The uprights are placed in whole millimeters, at their stock's width and without touching, from
  exactly the hinge clearance to exactly the latch clearance. So widths, gaps and clearances add up to
  the opening.

The rest is only tested: reading the file, lengths, angles, holes, welds, the printed sheet, and that
a gate which can be built is accepted with the fewest repeats. Tests lay out the uprights and rails
from the printed sheets of generated gates, and measure that they meet, that the holes line up and
that the gaps keep the limit. Braces and scrolls are tested by worked examples.
