#!/usr/bin/env python3
"""Tries a machine with many CPUs, where each thread takes memory of its own."""
import os
import pathlib

from machine import run_on
from plans import stairwell

pathlib.Path("plan").write_text(stairwell("1569 650"))
roomy = run_on(64, ["solve", "plan"])
if roomy.threads is None or roomy.threads <= 8:
    pathlib.Path(os.environ["SKIP_FILE"]).write_text("the program can't be given more CPUs here")
    raise SystemExit

CAP = 77
one, many = (run_on(cpus, ["solve", "plan", "--memory", str(CAP)]) for cpus in (1, 64))
print(f"{many.peak_mib:.0f} of {CAP} MiB on {many.threads} threads")
assert many.report == one.report, "the answer depends on the machine"
assert many.peak_mib <= CAP, "it went over its memory cap"
