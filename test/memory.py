#!/usr/bin/env python3
"""Measures the real memory of searches that run into their cap, or only just finish under it."""
from plans import CHAISE, bed_of_nails, fence, stairwell
from solving import expect_to_run_out, solve, write_plan


def long_flights(sofa, goal):
    """A short plan and a small search, but a picture of 160,000 treads."""
    yield f"sofa {sofa}\nstart 500 0\ngoal {goal} 2000\n"
    for x in range(-100_000, 100_000, 1000):
        yield f"flight {x}..{x + 1000} -100000..100000 north\n"


def expect_to_just_finish(plan, headline, too_little, enough):
    """Closes in on the lowest cap that gives an answer, which leaves least room to write and check it."""
    write_plan(plan)
    low, high = too_little, enough
    while high - low > 1:
        cap = (low + high) // 2
        report = solve(cap).report
        if "memory cap" in report:
            low = cap
        else:
            assert report.startswith(headline), report
            high = cap
    assert too_little < low and high < enough, "the lowest cap is no longer in this range"


for sofa, goal, headline in [
    ("900 800", 500, "The sofa fits."),
    ("900 800", 1500, "The sofa won't fit."),
    ("1100 1000", 500, "Undecided: the fit is too tight"),
]:
    write_plan(long_flights(sofa, goal))
    assert solve(20).report.startswith(headline)

# The first boxes have all the walls near them, which no thread may keep a copy of.
for count in (40_000, 20_000):
    expect_to_run_out(bed_of_nails("30 20\nchaise left 5 30", count), 20)

for cap in (32, 48, 64):
    expect_to_run_out(stairwell("1570 650"), cap)
for cap in (20, 32, 48, 64):
    expect_to_run_out(stairwell("1390 550" + CHAISE), cap)

expect_to_just_finish(stairwell("1569 650"), "The sofa fits.", 64, 96)
expect_to_just_finish(stairwell("1389 550" + CHAISE), "The sofa fits.", 32, 64)
expect_to_just_finish(stairwell("1570 650"), "Undecided: the fit is too tight", 96, 160)
expect_to_just_finish(fence("1000 1000\nchaise left 10 1001", 1000), "Undecided: the fit is too tight", 128, 192)
expect_to_just_finish(fence("900 501", 400, stagger=300), "The sofa won't fit.", 96, 160)
expect_to_just_finish(fence("1000 1000\nchaise left 10 1001", 999), "The sofa won't fit.", 64, 128)
expect_to_just_finish(fence("800 800\nchaise left 200 801", 799, end=77_000), "The sofa won't fit.", 64, 96)
