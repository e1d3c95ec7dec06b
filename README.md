# Iron bars from gate drawings

Reads a gate that's drawn in text, fits it to a measured opening, and lists every piece to cut and
weld: lengths, end angles, holes, places and a weld count. All sizes are in millimeters.

    stet build
    tmp/main examples/garden.gate --width 1000 --height 1200

`--width` is the opening from post to post, and `--height` is the gate's own, without its finials.
For this drawing, examples/garden.gate,

```
# A garden gate with spears, a band of scrolls and a brace.
tube     40
bar      14
brace    25
max-gap  100
hinge    30
latch    10
s-scroll 450

    ^   ^
    |   |
*===+===+===*  120 down
H S | S | S H
T===+===+===T  330 down
H   |   |  /H
H   |   | / H
H   |   |/  H
H   |   |   H
H   |  /|   H
H   | / |   H
H   |/  |   H
H   |   |   H
H  /|   |   H
H / |   |   H
H/  |   |   H
*===T===T===*
    [   ]
```

it prints:

```
Gate     960 mm wide and 1200 mm high, with the marked section 6 times
Opening  1000 = hinge 30 + uprights 178 + gaps 782 + latch 10
Gaps     98, 98, 97, 98, 98, 98, 97, 98
Widest   98 at any height, with a limit of 100

Mark  Count  Piece              Stock     Length  Ends
A         1  rail               40 tube      960  mitre 45°, mitre 45°
B         1  rail               40 tube      880  square, square
C         1  rail               40 tube      960  mitre 45°, mitre 45°
D         2  upright            40 tube     1080  mitre 45°, mitre 45°
E         7  upright            14 bar      1160  square, square with a finial
F         1  brace /, in front  25 brace    1182  each a point, 48.1° at rail and 41.9° at upright
G         6  S scroll, 98 wide  strip        441  square, square
H         2  S scroll, 97 wide  strip        437  square, square

Holes for 14 bar, to their centers from the left or bottom end
A  145, 257, 368, 480, 592, 704, 815
B  105, 217, 328, 440, 552, 664, 775

Places, from the gate's bottom left to each piece's
A  1040 up  0 across
B   830 up  40 across
C     0 up  0 across
D     0 up  0, 920 across
E    40 up  138, 250, 361, 473, 585, 697, 808 across
F    40 up  40 across
G   955 up  40, 152, 375, 487, 599, 822 across (the height is to its middle)
H   955 up  264, 711 across (the height is to its middle)

Welds    59 = mitres 4 + butt joints 9 + holes 14 + finials 7 + scroll sides 16 + brace ends 2 + brace crossings 7
```

Lengths go to the long points, and angles are measured from a square cut. A drill would cut a thin
rail in two, so its line in the list of holes ends with
`(as wide as the stock: punch hot, or use deeper bar)`.

It exits with 1 if the drawing is wrong or can't be fitted, with 2 for a bad command line or a file
that can't be read, and with 3 if output was lost.

## A pair of leaves
`--pair` makes two leaves from one drawing. The drawing is the left one, and the right is its mirror
image, hinged on the right post. `hinge` applies at each post, and `latch` is the one clearance between
the leaves, called the meeting. The leaves are equally wide, and an odd millimeter goes to the meeting.

`--pair --left MM` makes unequal leaves whose gaps match, with the left about MM wide and a meeting of
exactly `latch`. It needs a marked section, and MM has to be below `--width`.

`max-gap` also holds across the meeting, from the left leaf's last upright to the right leaf's first at
every height. Only the two hinge stiles are let off, where they're tube and stand alone as horns or
feet. So the garden gate above is refused as a pair, since its spears would be too far apart there.
examples/drive.gate is the same with its stiles as high as its spears, and

    tmp/main examples/drive.gate --width 3000 --height 1200 --pair --left 1000

prints:

```
Gate     a pair, 1200 mm high
Left     961 mm wide, with the marked section 6 times
Right    1969 mm wide and mirrored, with the marked section 15 times
Opening  3000 = hinges 60 + uprights 482 + gaps 2448 + meeting 10
Gaps     left, from its hinge: 98, 98, 98, 98, 97, 98, 98, 98
Gaps     right, from its hinge: 98, 98, 98, 98, 98, 98, 98, 98, 97, 98, 98, 98, 98, 98, 98, 98, 98
Widest   98 at any height, with a limit of 100

Mark  Count  Piece              Stock     Length  Ends
A         2  rail               40 tube      881  square, square
B         1  rail               40 tube      961  mitre 45°, mitre 45°
C         2  rail               40 tube     1889  square, square
D         1  rail               40 tube     1969  mitre 45°, mitre 45°
E         4  upright            40 tube     1200  mitre 45°, square
F        23  upright            14 bar      1160  square, square with a finial
G         1  brace /, in front  25 brace    1183  each a point, 48.1° at rail and 41.9° at upright
H         1  brace \, in front  25 brace    2047  each a point, 67.3° at rail and 22.7° at upright
I        23  S scroll, 98 wide  strip        441  square, square
J         2  S scroll, 97 wide  strip        437  square, square

Holes for 14 bar, to their centers from the hinge or bottom end
A  105, 217, 329, 441, 552, 664, 776
C  105, 217, 329, 441, 553, 665, 777, 889, 1000, 1112, 1224, 1336, 1448, 1560, 1672, 1784

Places in the left leaf, from its bottom left to each piece's
A  1040 up  40 across
A   830 up  40 across
B     0 up  0 across
E     0 up  0, 921 across
F    40 up  138, 250, 362, 474, 585, 697, 809 across
G    40 up  40 across
I   955 up  40, 152, 264, 376, 599, 711, 823 across (the height is to its middle)
J   955 up  488 across (the height is to its middle)

Places in the right leaf, from its bottom right to each piece's
C  1040 up  40 across
C   830 up  40 across
D     0 up  0 across
E     0 up  0, 1929 across
F    40 up  138, 250, 362, 474, 586, 698, 810, 922, 1033, 1145, 1257, 1369, 1481, 1593, 1705, 1817 across
H    40 up  40 across
I   955 up  40, 152, 264, 376, 488, 600, 712, 824, 1047, 1159, 1271, 1383, 1495, 1607, 1719, 1831 across (the height is to its middle)
J   955 up  936 across (the height is to its middle)

Welds    181 = mitres 4 + butt joints 31 + holes 46 + finials 23 + scroll sides 50 + brace ends 4 + brace crossings 23
```

Each leaf is measured from its own hinge side, so a rail and its mirror image share a mark. A mirrored
brace slopes the other way but stays on the same face, so that the pair matches from the road.

## Matching a railing
`--gap MM` spaces the bars like those of a railing whose clear gap is MM, from 1 to 1,000,000. The
marked section is repeated the number of times that brings the gate's average gap nearest to MM,
whether that's narrower or wider, and on a tie the fewer. The average is that of the `Gaps` line, so
short bars count. The drawing needs a marked section.

    tmp/main examples/garden.gate --width 1000 --height 1200 --gap 82

prints the usual sheet, which now begins:

```
Gate     960 mm wide and 1200 mm high, with the marked section 7 times
Opening  1000 = hinge 30 + uprights 192 + gaps 768 + latch 10
Gaps     85, 86, 85, 85, 86, 85, 85, 86, 85
Widest   86 at any height, with a limit of 100
```

`max-gap` still holds. Repeats that would break it are passed over for the nearest that keep it, so
with `--gap 110` this gate gets gaps of 98, and not 114.

With `--pair`, equal leaves' repeats are chosen in the same way. With `--left` too, it's the total of
repeats that's chosen, by the average over both leaves, and that total is split as usual.

If a gate is refused with `--gap`, and the same command without it would print a sheet, the message
ends with `; it fits without --gap`.

## Drawing a gate
The hinges are on the left, and the drawing isn't to scale. `#` begins a comment.

| Draw | For |
|-|-|
| `H` `=` | frame tube, upright and level |
| `\|` `-` | thin bar, upright and level |
| `+` | a thin bar that passes through. An upright goes through any rail, and a thin rail goes through an upright tube. |
| `T` | a piece that stops against one that goes on. At a crossing or a square corner, a thin upright is the one that stops, and otherwise the rail is. |
| `*` | a mitred corner |
| `/` `\` | a brace from one junction's corner to another's, moving one column for each row. Draw the bar where it crosses one, and `X` where it crosses another brace. |
| `S` `C` `@` | an S scroll, a C scroll or a spiral, which fills the gap between the uprights on each side |
| `^` | a finial, on the top end of an upright |
| `[` `]` | on a line above or below the drawing, the section to repeat |
| `150 up` `150 down` | after a row, the distance from the gate's bottom to its underside, or from the gate's top to its top. Other rows are spaced evenly. |

The outermost upright on each side has to be one piece. It may be short, as on a stepped gate. An inner
one may have a break, from the end of one piece to the end of the next below it, but only where an
upright stands on each side for the break's whole height. A brace with any part of a thin upright in
its panel needs tube at each end, as the rail or the upright.

The brackets go at two uprights that are drawn alike. What's between them is repeated as few times as
keeps every gap within the limit, unless there's a `--gap` to match, and rails and braces that span it
are stretched. Then the uprights are spaced evenly. examples/dog-bars.gate has a section with short
bars in it.

Each setting is a name and a whole number on its own line. Metal is measured as it's seen from the
front.

| Setting | What it is |
|-|-|
| `tube`, `bar` | the widths of the frame tube and the thin bar |
| `max-gap` | the widest gap that the shop allows between uprights |
| `hinge`, `latch` | the clearance to the post on each side. For a pair, `latch` is the meeting. |
| `brace` | the width of a brace, if any is drawn |
| `s-scroll`, `c-scroll`, `spiral` | the strip that a scroll takes, as a percentage of its width, if any is drawn |

## What's proved, and what's tested
The proofs start from the drawing, the settings and the options once they've been read, and end at the
list of pieces that the sheet is written from. They hold for every drawing and opening that's
accepted.

- **A bar that passes through stays one piece.** At every `+`, and every copy of it, one listed
  upright and one listed rail each go on past both sides of the other. The one that's passed through
  has a hole centered on the thin bar, and no upright or rail has a hole anywhere else.
- **No gap is over the limit.** At any height, two listed uprights with only air between them are at
  most `max-gap` apart. Only the two stiles, the tubes at the gate's edges, are let off, where they
  stand alone above all the rails or below them all, as horns or feet.
- **The edges are whole.** The outermost upright on each side is one piece, and a break in any other
  has an upright on each side of it for its whole height. One that stops against a rail counts for that
  rail's thickness too.
- **The widths add up.** The uprights are placed in whole millimeters, at their stock's width and
  without touching, from exactly the hinge clearance to exactly the latch clearance. Each gap between
  neighboring columns is less than a millimeter from their average.
- **An upright or a rail loses just the thickness of what it stops against.** It ends exactly at the
  face of a piece that covers its whole end. At a mitre, both pieces reach the outer corner.
- **No two uprights or rails take up the same space,** except where a hole or a mitre cuts one away.
  All are within the gate's width and height, and a row with a note such as `150 up` is where it says.
- **All that's drawn is on the list.** Each `|`, `H`, `-`, `=`, `^`, slash and scroll belongs to a
  piece of that stock or shape. Repeating keeps the columns in order, copies what's in the section,
  stretches what spans it and moves what's after it. The list has one piece for each part of the
  result, and each is counted once when like pieces are given a mark.
- **A brace fits its panel,** the clear rectangle between its two corners. Its length is the panel's
  diagonal, rounded down. The panel is at least as wide and high as the brace is wide, and holds no
  rail, no tube and no other brace that slopes the same way. If any part of a thin upright is in the
  panel, the brace meets tube at each end.
- **A brace keeps the place of its top corner,** the junction mark as it's drawn in the file, and so does
  each copy of it. That a refusal picks the right brace and prints that place is only tested.
- **A scroll is as wide as its gap,** and its strip is the shop's percentage of that width, rounded up.
  It's centered on its row, which is above the gate's bottom and below its top.
- **No sheet is printed for a drawing that's refused.**

For a pair:
- **Each leaf keeps all of those rules.** It's the very plan that a single gate of its width gets, with
  the repeats that were chosen for it. Mirroring a piece changes nothing but a brace's slope.
- **The widths add up.** Both hinge clearances, both leaves and the meeting make the opening exactly.
  Equal leaves are the same, and their meeting is `latch` or a millimeter more. With `--left`
  it's `latch`.
- **No gap across the meeting is over the limit.** At any height, two listed uprights that face
  each other across it are at most `max-gap` apart. Only the hinge stiles' horns and feet are let off.
- **The gaps match.** Those between neighboring columns of uprights, in both leaves, are all within a
  millimeter of each other.
- **Each piece of each leaf is counted once** when like pieces are given a mark.

With `--gap`:
- **All of those rules still hold,** including the limit on gaps.
- **It moves no edge and no row.** A single gate or a pair of equal leaves has the same width,
  clearances and heights with it as without it.
- **The average gap is the nearest,** and a tie goes to the fewer repeats. The search first rules out
  repeats that don't fit or that break the limit. It's proved to pick the nearest of the rest, and with
  `--left` the nearest total. That it never wrongly rules one out for the limit is only tested.

Most of these are claims on `Plan`, `plan_gate`, `pieces_of`, `Pair`, `plan_pair`, `split` and
`meeting_is_narrow`. Their terms are in src/fidelity.stet, src/listing.stet, src/fit_up.stet,
src/edges.stet, src/braces.stet, src/meeting.stet, src/matching.stet and src/pair.stet. They look up a
symbol in the grid by `Sketch.at`, as the code does, and that is only tested.

These are only tested:
- Reading the file and the command line, and passing the options on. A program that ignored `--gap`
  or `--left` could meet the proofs above.
- Writing the sheet from the list, including the figures in its `Opening`, `Gaps` and `Widest` lines and
  its note on wide holes. For a pair, that includes mirroring the right leaf's pieces and not the left's.
- The angles of mitres and points, which way a mitre slopes, and the count of welds.
- That a brace has an upright and a rail at each end, that a scroll has nothing in its way, and that
  no brace or scroll is added to those drawn.
- That the frame is all joined together, that it reaches the full `--height`, and that rows with no note
  are spaced evenly.
- That a gate which can be built is accepted, with the fewest repeats, and that a refusal names the
  right place and says when the gate fits without `--gap`. A program that refused everything would meet
  the proofs above.
- That `--left` takes the first total of repeats that will do, and the split that's nearest the size.
  With `--gap`, that its leaves are built with the total that was picked.
- That it doesn't crash or hang. Indexes and arithmetic are checked as it runs, and so is that each
  rail, brace, scroll and section ends to the right of where it begins.

The tests lay out every piece from the text of a printed sheet, and measure the joints, holes, angles,
gaps and welds. They do that for generated gates with bars, braces and scrolls, for every frame of
three by three junctions in five mixes of stock, for every pair of edges seven rows high, for short and
broken uprights beside a tube, for a braced panel in every mix of stock, for a short bar's tip at each
millimeter past a brace, and for garden.gate and dog-bars.gate with any one symbol changed.
Each refusal of "the brace from this corner" is tried with both slopes, before, in and after the section.
Generated pairs, and single gates with `--gap`, are compared with a slow model, which tries every split
of every total and draws each leaf out in full.

## Limits
- The shop has to check that a scroll or a finial has room in height and depth. Nothing here does,
  beyond its own row, and one in a brace's panel is accepted.
- `max-gap` is only measured between two uprights. It doesn't cover the hinge and latch clearances, or
  the space above or below a short outermost upright. A pair's meeting is measured, so there this
  applies only on the hinge sides.
- A symbol lost from an inner upright is read as a break, and repeats are added to close it.
- Equal leaves whose `latch` equals `max-gap` are refused when an odd millimeter goes to the meeting.
- `--left` moves the meeting by whole repeats, with at least one in each leaf, so the left leaf can be
  far from the size that was asked for. The sheet gives its width.
- `--gap` goes by whole repeats and keeps to `max-gap`, so the gaps can be far from the railing's. The
  sheet lists them, with no warning. If the nearest repeats leave a brace too small a panel, an upright
  loose or a pair's meeting too wide, the gate is refused, and no other number is tried.
- A drawing far beyond a real gate can take gigabytes, and time grows with the square of its rails.
