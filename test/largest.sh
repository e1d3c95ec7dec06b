#!/bin/sh
# Runs the widest opening with the thinnest metal, and then a very large drawing.
set -eu

settings='tube 2
bar 1
brace 1
max-gap 4
hinge 0
latch 0
s-scroll 450'

expect_line() {
  grep -qxF -- "$1" out || { echo "expected '$1', but got: $(cut -c1-150 out)"; exit 1; }
}

{ echo "$settings"; cat <<'END'; } > fine.gate
  ^   ^
  |   |
*=+===+=*
H |   | H
T=+=T=+=T
H |/|S| H
*=T=T=T=*
  [   ]
END

# Each copy is at most 5 wide, and the two ends take at most 8.
"$PROGRAM" fine.gate --width 1000000 --height 1000000 > out
expect_line 'Gate     1000000 mm wide and 1000000 mm high, with the marked section 199999 times'
expect_line 'Opening  1000000 = hinge 0 + uprights 400003 + gaps 599997 + latch 0'
expect_line 'Widest   4 at any height, with a limit of 4'

# A thousand bars pass through 300 rails.
{
  echo "$settings"
  awk 'function row(left, middle, right,   i, text) {
         for (i = 0; i < 1000; i++) text = text middle
         print left text right
       }
       BEGIN {
         row("*=", "T=", "*")
         for (rail = 0; rail < 300; rail++) { row("H ", "| ", "H"); row("T=", "+=", "T") }
         row("H ", "| ", "H")
         row("*=", "T=", "*")
       }'
} > grille.gate

"$PROGRAM" grille.gate --width 5008 --height 5000 > out
expect_line 'Welds    302604 = mitres 4 + butt joints 2600 + holes 300000'
