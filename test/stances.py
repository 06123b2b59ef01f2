#!/usr/bin/env python3
"""Tries plans with heights on real threads, and measures their time and memory."""
import os
import pathlib
import subprocess
import time
import zlib

from machine import run_on
from plans import stairwell

PROGRAM = os.environ["PROGRAM"]
FITS, NO_ROUTE, UNDECIDED = 0, 1, 3
LOW_CEILING = "\nceiling -9000..99000 -9000..9000 1500"
LINTELS = "".join(f"\nceiling {x}..{x + 1000} 1250..1250 1500" for x in range(0, 88_000, 1100))


def fence(sofa, spacing, stagger=0):
    """Each gap has to be ruled out upright, and then again in every layer."""
    yield f"sofa {sofa}\nroom -9000..9000 -100000..100000\nstart -5000 0\ngoal 5000 0\n"
    for number, y in enumerate(range(-100_000, 100_001, spacing)):
        x = stagger * (number % 2)
        yield f"obstacle {x}..{x} {y}..{y}\n"


def nails(line):
    """The layers share their obstacles, but each has a copy of the ceilings that are in its way."""
    yield "sofa 30 20 25\nroom 0..6000 0..4000\nstart 100 100\ngoal 5900 3900\n"
    for number in range(40_000):
        x, y = 200 + number * 1237 % 5600, number // 10
        yield line.format(f"{x}..{x} {y}..{y}")


def checksum(name):
    """A child's peak starts out as this script's own, so a large file is never held whole."""
    total = 0
    with open(name, "rb") as file:
        for line in file:
            total = zlib.crc32(line, total)
    return total


def solve(cpus, cap, options):
    """Returns the exit code, the report and each file's checksum, having checked the peak memory."""
    outputs = ["--evidence", "evidence", "--picture", "picture"]
    run = run_on(cpus, ["solve", "plan", *outputs, "--memory", str(cap), *options])
    print(f"{run.peak_mib:.0f} of {cap} MiB on {run.threads} threads: {run.report.splitlines()[0]}")
    assert run.peak_mib <= cap, "it went over its memory cap"
    return run.code, run.report, checksum("evidence"), checksum("picture")


def expect(plan, cap, code, machines=(1, 64), options=()):
    with open("plan", "w") as file:
        file.writelines(plan)
    first, *others = [solve(cpus, cap, options) for cpus in machines]
    assert first[0] == code, first[1]
    assert all(other == first for other in others), "the answer depends on the machine"
    if code != UNDECIDED:
        subprocess.run([PROGRAM, "check", "plan", "evidence", *options], check=True)
    return first[1]


def expect_to_run_out(plan, cap, machines=(1, 64), options=()):
    assert "memory cap" in expect(plan, cap, UNDECIDED, machines, options)


expect_to_run_out(nails("obstacle {}\n"), 20, [64])
expect_to_run_out(nails("ceiling {} 20\n"), 20, [64])

# Only the margin puts these ceilings in any layer's way.
expect_to_run_out(nails("ceiling {} 41\n"), 20, [64], ["--margin", "21"])

# The upright search takes most of the cap here, and doesn't give all of it back.
for cap in (40, 44, 52, 64):
    expect_to_run_out(fence("1000 1000 1000", 999), cap)
    expect_to_run_out(fence("900 501 502", 400, stagger=300), cap, [64])
    expect_to_run_out([stairwell("1570 650 650"), LOW_CEILING], cap, [64])

# It has to be stood on end at each of 79 landings, and laid down again for the next lintel.
for cap in (32, 1024):
    report = expect([stairwell("1600 800 700"), LINTELS], cap, FITS, [1, 3, 64])
assert report.count("stand it on end") == 79, "it changes more often than it has to"

expect([stairwell("1571 650 649"), LOW_CEILING], 256, FITS)
expect([stairwell("1570 650 650"), LOW_CEILING], 448, UNDECIDED, [2, 64])
expect(fence("1000 1000 1000", 999), 448, NO_ROUTE, [2, 64])

# The same stairwell with a margin, and then the deepest chaise with the largest one.
expect([stairwell("1560 760 660"), LINTELS], 64, FITS, [1, 3, 64], ["--margin", "20"])
expect([stairwell("1531 610")], 256, NO_ROUTE, [2, 64], ["--margin", "20"])
FIELD = "room -100000..100000 -100000..100000\nstart -90000 0\ngoal 90000 0\nobstacle 0..0 0..100000"
expect(["sofa 1 1\nchaise left 1 100000\n", FIELD], 64, FITS, [1, 64], ["--margin", "1000"])

house = (pathlib.Path(__file__).parent.parent / "examples/on-end.plan").read_text()
for headroom, code in [("2195", FITS), ("2194", NO_ROUTE)]:
    expect([house.replace("2400", headroom)], 64, code, [1, 2, 7])
    began = time.monotonic()
    subprocess.run([PROGRAM, "solve", "plan"], stdout=subprocess.DEVNULL)
    assert time.monotonic() - began < 1, "an ordinary house should take under a second"
