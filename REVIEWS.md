# Reviews

## 2027-01-09, at ee1c75e
No bug was found.

### What was tried
- About 128,000 runs on random drawings, with short and broken bars, part rails, mixed stock, braces,
  scrolls and finials, and some with stray symbols or row notes. None crashed or hung. About 54,000
  gave a sheet: single gates, equal leaves and `--left`, each with and without `--gap`.
- Where there was no stray symbol or note, each sheet was compared with a model written for this
  review. It agreed on every piece, angle, hole, place and weld, and on which openings no number of
  repeats can fill. The other refusals weren't compared with it.
- Odd and repeated options. Files that are empty, doubled, cut short at every byte, or have CRLF, a
  byte order mark or another encoding. A sheet as the input, and a full disk as the output.
- drive.gate and dog-bars.gate at 1,000,000 mm, with `--gap 1`, `--pair` and `--left`. Each took
  under a second.

### For the owner to decide
All of these were seen, and each exits with 0. Heights are 1200 and drawings have garden.gate's
settings, unless it says otherwise.

1. **`--gap` can be far off, with no warning.** dog-bars.gate with `--width 1000 --gap 82` gets gaps of
   43 and 44, since the limit holds above its short bars. This is the open question in NOTES.md.
2. **`--help` and README.md disagree on `--height`.** The help says "from its lowest point to its
   highest", but finials aren't counted, as README.md says. garden.gate's bars end at 1200 and the
   finials go on top, so someone who measures to the tips gets a gate that's too tall.
3. **`--left` can be far off, with no warning.** drive.gate with `--width 3000 --pair --left 100` gets a
   left leaf of 402, the least that it can have. README.md gives this limit.
4. **A brace can lie on a short bar's tip with no weld counted.** With `max-gap 110` and `--width 214`,
   the sheet for the drawing below has no brace crossing. The brace's center line is over the bar from
   517 up to its tip at 590. A weld is counted from `600 up`, where the two center lines meet. NOTES.md
   says "each one that its center line crosses", which can be read either way.

   ```
   *=====*
   H    /H
   H   / H
   H  |  H  590 up
   H /|  H
   H/ |  H
   *==T==*
   ```

These could hurt a user too, but earlier tickets settled them, and README.md gives each one.

5. **A break beside a short outermost upright isn't measured.** With `--width 1000`, this leaves a notch
   492 high and 249 deep at the latch side, and the sheet says "Widest 98 at any height".

   ```
   *=T=T=*
   H | | |
   H | |
   H | |
   H | | |
   H | | T=*  300 up
   H | | | H
   *=T=T=T=*
     [ ]
   ```

6. **Horns and feet can be any length.** With its lowest rail at `1000 up` and only the stiles below
   that, a gate in `--width 1000` is open for 880 by 1000. The sheet gives the 880.
7. **A clearance can be over the limit.** garden.gate with `hinge 300` still says "Widest 90".
8. **A scroll needn't have room.** garden.gate with `163 down` in place of `330 down` lists its scrolls
   between rails that are 3 apart.
