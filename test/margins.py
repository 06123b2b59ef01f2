#!/usr/bin/env python3
"""Tries margins on real threads, under the memory cap and at the largest size."""
from plans import LINTELS, bed_of_nails, stairwell
from solving import FITS, NO_ROUTE, expect, expect_to_run_out

# Only the margin puts these ceilings in any layer's way.
expect_to_run_out(bed_of_nails("30 20 25", 40_000, "ceiling {} 41"), 20, [64], margin=21)

expect([stairwell("1560 760 660"), LINTELS], 64, FITS, [1, 3, 64], margin=20)
expect(stairwell("1531 610"), 256, NO_ROUTE, [2, 64], margin=20)

# The deepest chaise, with the largest margin.
FIELD = "room -100000..100000 -100000..100000\nstart -90000 0\ngoal 90000 0\nobstacle 0..0 0..100000"
expect(["sofa 1 1\nchaise left 1 100000\n", FIELD], 64, FITS, margin=1000)
