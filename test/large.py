#!/usr/bin/env python3
"""Tries what only the built program can show: real threads, a million boxes and real memory."""
import random
import re

from solving import FITS, NO_ROUTE, UNDECIDED, expect


def zigzag(sofa, pairs_of_flights):
    lines = [f"sofa {sofa}", "room -2000..3000 -5000..0", "start 500 -2500"]
    for at in range(0, 2000 * pairs_of_flights, 2000):
        first, second, third = (f"{at + n}..{at + n + 1000}" for n in (0, 1000, 2000))
        lines += [
            f"flight {first} {first} north",
            f"landing {first} {second}",
            f"flight {second} {second} east",
            f"landing {third} {second}",
        ]
    end = 2000 * pairs_of_flights
    lines += [f"room {end - 2000}..{end + 3000} {end}..{end + 5000}", f"goal {end + 500} {end + 2500}"]
    return "\n".join(lines)


def hall_of_posts():
    rng = random.Random(2)
    lines = ["sofa 2500 900", "room 0..46000 0..30000", "start 1500 5000", "goal 44500 5000"]
    for _ in range(1500):
        x, y = 3000 + int(rng.random() * 40000), int(rng.random() * 30000)
        lines.append(f"obstacle {x}..{x + 50} {y}..{y + 50}")
    return "\n".join(lines)


def expect_same_on_any_threads(plan, code, least_boxes, memory):
    for run in expect(plan, memory, code, [1, 2, 3, 7], asks_for_threads=True):
        boxes = int(re.search(r"Searched ([\d,]+)", run.report)[1].replace(",", ""))
        assert boxes >= least_boxes, "this plan no longer tries a large search"
        assert run.seconds < 60, "it should take seconds, even on a busy machine"


expect_same_on_any_threads(zigzag("1227 800", 45), UNDECIDED, 200_000, memory=20)
expect_same_on_any_threads(zigzag("1227 800", 45), FITS, 1_000_000, memory=256)
expect_same_on_any_threads(hall_of_posts(), NO_ROUTE, 500_000, memory=256)
