#!/usr/bin/env python3
"""Measures the real memory of searches that run into their cap, or only just finish under it."""
from machine import run_on
from plans import CHAISE, stairwell


def bed_of_nails(count):
    """The first boxes have all the walls near them, which no thread may keep a copy of."""
    yield "sofa 30 20\nchaise left 5 30\nroom 0..6000 0..4000\nstart 100 100\ngoal 5900 3900\n"
    for number in range(count):
        x, y = 200 + number * 1237 % 5600, number * 4000 // count
        yield f"obstacle {x}..{x} {y}..{y}\n"


def long_flights(sofa, goal):
    """A short plan and a small search, but a picture of 160,000 treads."""
    yield f"sofa {sofa}\nstart 500 0\ngoal {goal} 2000\n"
    for x in range(-100_000, 100_000, 1000):
        yield f"flight {x}..{x + 1000} -100000..100000 north\n"


def fence(sofa, spacing, stagger=0, end=100_000):
    """Each gap between two pins has to be ruled out, which makes a proof of millions of letters."""
    yield f"sofa {sofa}\nroom -9000..9000 {-end}..{end}\nstart -5000 0\ngoal 5000 0\n"
    for number, y in enumerate(range(-end, end + 1, spacing)):
        x = stagger * (number % 2)
        yield f"obstacle {x}..{x} {y}..{y}\n"


def write(plan):
    """A child's peak starts out as this script's own, so a large plan is never held whole."""
    with open("plan", "w") as file:
        file.writelines(plan)


def solve(cap, cpus=64):
    """Returns the report, having checked the peak memory."""
    run = run_on(cpus, ["solve", "plan", "--evidence", "evidence", "--picture", "picture", "--memory", str(cap)])
    print(f"{run.peak_mib:.0f} of {cap} MiB on {run.threads} threads: {run.report.splitlines()[0]}")
    assert run.peak_mib <= cap, "it went over its memory cap"
    return run.report


def expect_to_run_out(plan, caps):
    write(plan)
    for cap in caps:
        reports = {solve(cap, cpus) for cpus in (1, 64)}
        assert len(reports) == 1 and "memory cap" in reports.pop(), "both should give up at the same point"


def expect_to_just_finish(plan, headline, too_little, enough):
    """Closes in on the lowest cap that gives an answer, which leaves least room to write and check it."""
    write(plan)
    low, high = too_little, enough
    while high - low > 1:
        cap = (low + high) // 2
        report = solve(cap)
        if "memory cap" in report:
            low = cap
        else:
            assert report.startswith(headline), report
            high = cap
    assert too_little < low and high < enough, "the lowest cap is no longer in this range"


for sofa, goal, headline in [
    ("900 800", 500, "The sofa fits."),
    ("900 800", 1500, "The sofa won't fit."),
    ("1100 1000", 500, "Undecided: the fit is too tight"),
]:
    write(long_flights(sofa, goal))
    assert solve(20).startswith(headline)

expect_to_run_out(bed_of_nails(40_000), [20])
expect_to_run_out(bed_of_nails(20_000), [20])
expect_to_run_out([stairwell("1570 650")], [32, 48, 64])
expect_to_run_out([stairwell("1390 550" + CHAISE)], [20, 32, 48, 64])
expect_to_just_finish([stairwell("1569 650")], "The sofa fits.", 64, 96)
expect_to_just_finish([stairwell("1389 550" + CHAISE)], "The sofa fits.", 32, 64)
expect_to_just_finish([stairwell("1570 650")], "Undecided: the fit is too tight", 96, 160)
expect_to_just_finish(fence("1000 1000\nchaise left 10 1001", 1000), "Undecided: the fit is too tight", 128, 192)
expect_to_just_finish(fence("900 501", 400, stagger=300), "The sofa won't fit.", 96, 160)
expect_to_just_finish(fence("1000 1000\nchaise left 10 1001", 999), "The sofa won't fit.", 64, 128)
expect_to_just_finish(fence("800 800\nchaise left 200 801", 799, end=77_000), "The sofa won't fit.", 64, 96)
