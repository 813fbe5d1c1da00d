# Twenty-four panels, in a banner of 512 by 96 pixels. That's too many for one chain.
panel 64x32
groups 16
clock 20000000
settle 8

chain 8  7   6   5   4   3   2   1
chain 9u 10u 11u 12u 13u 14u 15u 16u
chain 24 23  22  21  20  19  18  17
