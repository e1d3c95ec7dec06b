#!/bin/sh
# Runs the widest opening with the thinnest metal, as one leaf and as two, and then a very large drawing.
set -eu

settings='tube 2
bar 1
brace 1
max-gap 4
hinge 0
latch 0
s-scroll 450'

expect_line() {
  grep -qxF -- "$1" out || { echo "expected '$1', but got: $(cut -c1-150 out)"; exit 1; }
}

{ echo "$settings"; cat <<'END'; } > fine.gate
  ^   ^
  |   |
*=+===+=*
H |   | H
T=+=T=+=T
H |/|S| H
*=T=T=T=*
  [   ]
END

# Each copy is at most 5 wide, and the two ends take at most 8.
"$PROGRAM" fine.gate --width 1000000 --height 1000000 > out
expect_line 'Gate     1000000 mm wide and 1000000 mm high, with the marked section 199999 times'
expect_line 'Opening  1000000 = hinge 0 + uprights 400003 + gaps 599997 + latch 0'
expect_line 'Widest   4 at any height, with a limit of 4'

# The narrowest gaps take the most copies, and the widest are held to the limit.
"$PROGRAM" fine.gate --width 1000000 --height 1000000 --gap 1 > out
expect_line 'Gate     1000000 mm wide and 1000000 mm high, with the marked section 249998 times'

"$PROGRAM" fine.gate --width 1000000 --height 1000000 --gap 1000000 > out
expect_line 'Gate     1000000 mm wide and 1000000 mm high, with the marked section 199999 times'

{ echo "$settings"; cat <<'END'; } > leaf.gate
H |   | H
T=+===+=T
H |   | H
T=+=T=+=T
H |/|S| H
*=T=T=T=*
  [   ]
END

"$PROGRAM" leaf.gate --width 1000000 --height 1000000 --pair > out
expect_line 'Right    500000 mm wide and mirrored, with the marked section 99999 times'

"$PROGRAM" leaf.gate --width 1000000 --height 1000000 --pair --left 300000 > out
expect_line 'Left     299998 mm wide, with the marked section 59998 times'
expect_line 'Opening  1000000 = hinges 0 + uprights 400004 + gaps 599996 + meeting 0'
expect_line 'Widest   4 at any height, with a limit of 4'

"$PROGRAM" leaf.gate --width 1000000 --height 1000000 --pair --gap 1 > out
expect_line 'Right    500000 mm wide and mirrored, with the marked section 124998 times'

# Each copy takes at least 4 and the ends take 14, so there is room for 249,996 in all.
"$PROGRAM" leaf.gate --width 1000000 --height 1000000 --pair --left 300000 --gap 1 > out
expect_line 'Opening  1000000 = hinges 0 + uprights 500002 + gaps 499998 + meeting 0'

# No total closes the gap under the top rail, so all of them are tried.
{ echo "$settings"; printf '%s\n' '*=====*' 'H     H' 'H | | H' '*=T=T=*' '  [ ]'; } > open.gate
for options in '--pair --left 500000' '--pair --left 500000 --gap 1' '--gap 1'; do
  code=0
  "$PROGRAM" open.gate --width 1000000 --height 1000 $options 2> out || code=$?
  [ "$code" = 1 ] || { echo "expected exit code 1, but got $code"; exit 1; }
  expect_line 'ironbars: open.gate: line 8, column 1: no number of repeats brings the gap to the right of this upright within 4 mm'
done

# The most copies leave these braces no room, so the gate is planned again without --gap.
sed 's/^brace 1/brace 2/; s/^max-gap 4/max-gap 6/' fine.gate > braced.gate
code=0
"$PROGRAM" braced.gate --width 1000000 --height 1000000 --gap 1 2> out || code=$?
[ "$code" = 1 ] || { echo "expected exit code 1, but got $code"; exit 1; }
expect_line 'ironbars: braced.gate: line 12, column 5: the brace from this corner has a panel of only 1 by 399998 mm; it fits without --gap'

# A thousand bars pass through 300 rails.
{
  echo "$settings"
  awk 'function row(left, middle, right,   i, text) {
         for (i = 0; i < 1000; i++) text = text middle
         print left text right
       }
       BEGIN {
         row("*=", "T=", "*")
         for (rail = 0; rail < 300; rail++) { row("H ", "| ", "H"); row("T=", "+=", "T") }
         row("H ", "| ", "H")
         row("*=", "T=", "*")
       }'
} > grille.gate

"$PROGRAM" grille.gate --width 5008 --height 5000 > out
expect_line 'Welds    302604 = mitres 4 + butt joints 2600 + holes 300000'

"$PROGRAM" grille.gate --width 10016 --height 5000 --pair > out
expect_line 'Welds    605208 = mitres 8 + butt joints 5200 + holes 600000'
