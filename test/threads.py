#!/usr/bin/env python3
"""Tries a machine with many CPUs, where each thread takes memory of its own."""
import os
import pathlib

from plans import SLANT, stairwell
from solving import FITS, NO_ROUTE, UNDECIDED, expect, expect_to_run_out, solve, write_plan

write_plan(stairwell("1569 650"))
if (solve(1024).threads or 0) <= 8:
    pathlib.Path(os.environ["SKIP_FILE"]).write_text("the program can't be given more CPUs here")
    raise SystemExit

expect_to_run_out(stairwell("1569 650"), 77)
for sofa, code in [("1569 650", FITS), ("1570 650", UNDECIDED), ("1571 650", NO_ROUTE)]:
    expect(stairwell(sofa), 1024, code, [1, 7, 64])
expect(SLANT, 448, UNDECIDED, [2, 64])
