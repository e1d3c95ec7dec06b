# A garden gate with spears, a band of scrolls and a brace.
tube     40
bar      14
brace    25
max-gap  100
hinge    30
latch    10
s-scroll 450

    ^   ^
    |   |
*===+===+===*  120 down
H S | S | S H
T===+===+===T  330 down
H   |   |  /H
H   |   | / H
H   |   |/  H
H   |   |   H
H   |  /|   H
H   | / |   H
H   |/  |   H
H   |   |   H
H  /|   |   H
H / |   |   H
H/  |   |   H
*===T===T===*
    [   ]
