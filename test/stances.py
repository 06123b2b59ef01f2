#!/usr/bin/env python3
"""Tries plans with heights on real threads, and measures their time and memory."""
import pathlib
import subprocess
import time

from machine import PROGRAM
from plans import LINTELS, bed_of_nails, fence, stairwell
from solving import FITS, NO_ROUTE, UNDECIDED, expect, expect_to_run_out

LOW_CEILING = "\nceiling -9000..99000 -9000..9000 1500"

# The layers share their obstacles, but each has a copy of the ceilings that are in its way.
for line in ["obstacle {}", "ceiling {} 20"]:
    expect_to_run_out(bed_of_nails("30 20 25", 40_000, line), 20, [64])

# The upright search takes most of the cap here, and doesn't give all of it back.
for cap in (40, 44, 52, 64):
    expect_to_run_out(fence("1000 1000 1000", 999), cap)
    expect_to_run_out(fence("900 501 502", 400, stagger=300), cap, [64])
    expect_to_run_out([stairwell("1570 650 650"), LOW_CEILING], cap, [64])

# It has to be stood on end at each of 79 landings, and laid down again for the next lintel.
for cap in (32, 1024):
    runs = expect([stairwell("1600 800 700"), LINTELS], cap, FITS, [1, 3, 64])
assert runs[0].report.count("stand it on end") == 79, "it changes more often than it has to"

expect([stairwell("1571 650 649"), LOW_CEILING], 256, FITS)
expect([stairwell("1570 650 650"), LOW_CEILING], 448, UNDECIDED, [2, 64])
expect(fence("1000 1000 1000", 999), 448, NO_ROUTE, [2, 64])

house = (pathlib.Path(__file__).parent.parent / "examples/on-end.plan").read_text()
for headroom, code in [("2195", FITS), ("2194", NO_ROUTE)]:
    expect(house.replace("2400", headroom), 64, code, [1, 2, 7])
    began = time.monotonic()
    subprocess.run([PROGRAM, "solve", "plan"], stdout=subprocess.DEVNULL)
    assert time.monotonic() - began < 1, "an ordinary house should take under a second"
