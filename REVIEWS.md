# Reviews

## 2027-01-09, at ee1c75e
No bug was found.

### What was tried
- About 128,000 runs on random drawings, with short and broken bars, part rails, mixed stock, braces,
  scrolls and finials, and some with stray symbols or row notes. None crashed or hung. About 54,000
  gave a sheet: single gates, equal leaves and `--left`, each with and without `--gap`.
- Where there was no stray symbol or note, each sheet was compared with a model written for this
  review. It agreed on every piece, angle, hole, place and weld, and on which openings no number of
  repeats can fill. The other refusals weren't compared with it.
- Odd and repeated options. Files that are empty, doubled, cut short at every byte, or have CRLF, a
  byte order mark or another encoding. A sheet as the input, and a full disk as the output.
- drive.gate and dog-bars.gate at 1,000,000 mm, with `--gap 1`, `--pair` and `--left`. Each took
  under a second.

### For the owner to decide
All of these were seen, and each exits with 0. Heights are 1200 and drawings have garden.gate's
settings, unless it says otherwise.

1. **`--gap` can be far off, with no warning.** dog-bars.gate with `--width 1000 --gap 82` gets gaps of
   43 and 44, since the limit holds above its short bars. This is the open question in NOTES.md.
2. **`--help` and README.md disagree on `--height`.** The help says "from its lowest point to its
   highest", but finials aren't counted, as README.md says. garden.gate's bars end at 1200 and the
   finials go on top, so someone who measures to the tips gets a gate that's too tall.
3. **`--left` can be far off, with no warning.** drive.gate with `--width 3000 --pair --left 100` gets a
   left leaf of 402, the least that it can have. README.md gives this limit.
4. **A brace can lie on a short bar's tip with no weld counted.** With `max-gap 110` and `--width 214`,
   the sheet for the drawing below has no brace crossing. The brace's center line is over the bar from
   517 up to its tip at 590. A weld is counted from `600 up`, where the two center lines meet. NOTES.md
   says "each one that its center line crosses", which can be read either way.

   ```
   *=====*
   H    /H
   H   / H
   H  |  H  590 up
   H /|  H
   H/ |  H
   *==T==*
   ```

These could hurt a user too, but earlier tickets settled them, and README.md gives each one.

5. **A break beside a short outermost upright isn't measured.** With `--width 1000`, this leaves a notch
   492 high and 249 deep at the latch side, and the sheet says "Widest 98 at any height".

   ```
   *=T=T=*
   H | | |
   H | |
   H | |
   H | | |
   H | | T=*  300 up
   H | | | H
   *=T=T=T=*
     [ ]
   ```

6. **Horns and feet can be any length.** With its lowest rail at `1000 up` and only the stiles below
   that, a gate in `--width 1000` is open for 880 by 1000. The sheet gives the 880.
7. **A clearance can be over the limit.** garden.gate with `hinge 300` still says "Widest 90".
8. **A scroll needn't have room.** garden.gate with `163 down` in place of `330 down` lists its scrolls
   between rails that are 3 apart.

## 2027-01-09, at d5c73f3
No bug was found. This review looked at what the one above left out.

### What was tried
- 180,000 random drawings, compared with a new model that also covers row notes, stray symbols and
  refusals. The settings, brackets and drawing came in any order, with indents and with comments that
  look like drawings. The model agreed on which to refuse, and on whether that's for the drawing, a
  note, the height, the width or a gap. A refusal's place was only checked for the kind of symbol there.
- About 17,900 of those gave a sheet: 9,100 with row notes, 1,700 with a symbol or two overwritten, and
  1,100 with rails that join from one copy to the next. Every piece, angle, hole, place and weld total
  agreed, and so did the `Opening`, `Gaps` and `Widest` lines. About 7,200 were run as equal pairs too,
  and listed each leaf's pieces. `--gap` and `--left` weren't compared with this model.
- A drawing read through a link, a named pipe and a pipe that stalls for 40 seconds. Broken and looped
  links, a folder, odd file names and a closed output.
- Odd numbers in settings and notes, such as `+40`, `4e1`, `330.5` and one past 64 bits, and notes at
  the edge of what fits.
- The "at least" opening that a refusal gives, for each example, with `--gap`, `--pair` and `--left`.
  It's accepted, and a millimeter less isn't. README.md's three sheets are what the program prints.
- A top with about 60 steps at 1,000,000 mm, with `--gap 1` and `--left`. Each took under a second.

### For the owner to decide
These are besides the eight above. All were seen, and each follows a rule in README.md or NOTES.md.
They have `--width 1000 --height 1200` and garden.gate's settings, unless it says otherwise.

1. **One lost symbol in an inner bar can double the bars, with no warning.** The break below is measured
   as a gap, and repeats are added to close it. The sheet has 14 bars, two stubs and gaps of 42 and 41.
   With the `|` put back, it has 7 bars and gaps of 98 and 97.

   ```
   *=T=T=T=*
   H | | | H
   H | | | H
   H | |   H
   H | | | H
   *=T=T=T=*
     [ ]
   ```

2. **A finial needn't have room.** dog-bars.gate, with its own settings and `1097 up` in place of
   `550 up`, lists seven finials on tips that are 3 below the top rail.
3. **A brace can run across a scroll.** In garden.gate, change both `H   |   |   H` rows to
   `H   | S |   H`. The brace goes over the scroll at 567 up and 599 across, with no note or weld for it.
4. **A pair whose `latch` equals `max-gap` is refused at every other width.** drive.gate with `latch 100`
   and `--pair` fits 3000. At 3001 the odd millimeter makes the meeting 101, and it exits with 1.
5. **`--gap` can refuse a gate that fits without it.** With `--gap 25`, the drawing below exits with 1 for
   a brace's "panel of only 24 by 1120 mm". No fewer repeats are tried, and `--gap` isn't mentioned.

   ```
   *=T=T=*
   H |/| H
   *=T=T=*
     [ ]
   ```
