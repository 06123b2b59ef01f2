#!/usr/bin/env python3
"""Tries a machine with many CPUs, where each thread takes memory of its own."""
import os
import pathlib

from machine import run_on
from plans import SLANT, stairwell


def solve(cpus, cap):
    """Returns all that was written, and on how many threads, having checked the peak memory."""
    run = run_on(cpus, ["solve", "plan", "--evidence", "evidence", "--picture", "picture", "--memory", str(cap)])
    print(f"{run.peak_mib:.0f} of {cap} MiB on {run.threads} threads: {run.report.splitlines()[0]}")
    assert run.peak_mib <= cap, "it went over its memory cap"
    return [run.report] + [pathlib.Path(name).read_text() for name in ("evidence", "picture")], run.threads


def expect_same_on_any_machine(plan, cap, machines):
    pathlib.Path("plan").write_text(plan)
    written = [solve(cpus, cap)[0] for cpus in machines]
    assert all(other == written[0] for other in written), "the answer depends on the machine"


pathlib.Path("plan").write_text(stairwell("1569 650"))
if (solve(64, 1024)[1] or 0) <= 8:
    pathlib.Path(os.environ["SKIP_FILE"]).write_text("the program can't be given more CPUs here")
    raise SystemExit

expect_same_on_any_machine(stairwell("1569 650"), 77, [1, 64])
for sofa in ["1569 650", "1570 650", "1571 650"]:
    expect_same_on_any_machine(stairwell(sofa), 1024, [1, 7, 64])
expect_same_on_any_machine(SLANT, 448, [2, 64])
