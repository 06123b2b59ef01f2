#!/usr/bin/env python3
"""Measures the real memory of searches that run into their cap."""
import os
import subprocess

PROGRAM = os.environ["PROGRAM"]


def bed_of_nails():
    """The first boxes have all 20,000 walls near them, which no thread may keep a copy of."""
    yield "sofa 30 20\nchaise left 5 30\nroom 0..6000 0..4000\nstart 100 100\ngoal 5900 3900\n"
    for number in range(20_000):
        x, y = 200 + number * 1237 % 5600, number // 5
        yield f"obstacle {x}..{x} {y}..{y}\n"


def solve(cap, threads):
    """Returns the report, having checked the peak memory."""
    command = [PROGRAM, "solve", "plan", "--evidence", "evidence", "--memory", str(cap)]
    child = subprocess.Popen(command, stdout=subprocess.PIPE, env={**os.environ, "STET_CORES": str(threads)})
    report = child.stdout.read().decode()
    peak = os.wait4(child.pid, 0)[2].ru_maxrss / 1024
    print(f"{peak:.0f} of {cap} MiB on {threads} threads: {report.splitlines()[0]}")
    assert peak <= cap, "it went over its memory cap"
    return report


def expect_to_run_out(plan, caps):
    # A child's peak starts out as this script's own, so a large plan is never held whole.
    with open("plan", "w") as file:
        file.writelines(plan)
    for cap in caps:
        reports = {solve(cap, threads) for threads in (1, 32)}
        assert len(reports) == 1 and "memory cap" in reports.pop(), "both should give up at the same point"


expect_to_run_out(bed_of_nails(), [20])
