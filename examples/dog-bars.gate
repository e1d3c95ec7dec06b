# Short bars keep a dog in. The limit still applies to the wider gaps above them.
tube    40
bar     12
max-gap 100
hinge   35
latch   15

H         H
T=T=====T=T  60 down
H |     | H
H |  ^  | H
H |  |  | H  550 up
T-+--+--+-T  450 up
H |  |  | H
*=T==T==T=*
  [     ]
