# Eight panels, in a banner of 128 by 32 pixels.
panel 32x16
groups 8
clock 20000000
settle 8

# As seen from the front. The cable enters at the top right, and comes back along the bottom.
chain 4  3  2  1
chain 5u 6u 7u 8u
