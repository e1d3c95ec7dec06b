# One leaf of a drive gate. The stiles rise as high as the spears.
tube     40
bar      14
brace    25
max-gap  100
hinge    30
latch    10
s-scroll 450

    ^   ^
H   |   |   H
T===+===+===T  120 down
H S | S | S H
T===+===+===T  330 down
H   |   |  /H
H   |   | / H
H   |   |/  H
H   |   |   H
H   |  /|   H
H   | / |   H
H   |/  |   H
H   |   |   H
H  /|   |   H
H / |   |   H
H/  |   |   H
*===T===T===*
    [   ]
