#!/usr/bin/env python3
"""Solves a stairwell of 80 flights for six sofas that only just fit or don't, and times each."""
import hashlib
import os
import pathlib
import subprocess
import time

from machine import run_on
from plans import CHAISE, stairwell

PROGRAM = os.environ["PROGRAM"]
FITS, NO_ROUTE, UNDECIDED = 0, 1, 3

# The digests are of all that's written. Apart from a tight spot, that's what the untuned search wrote.
CASES = [
    ("1569 650", FITS, "824677dd34750b9e"),
    ("1570 650", UNDECIDED, "f1390d62c3d643af"),
    ("1571 650", NO_ROUTE, "1354b378e8b34c82"),
    ("1389 550" + CHAISE, FITS, "241b681b0a990576"),
    ("1390 550" + CHAISE, UNDECIDED, "5bf2440bd57a9047"),
    ("1391 550" + CHAISE, NO_ROUTE, "921bfc0e1e32748b"),
]

for sofa, expected_code, expected_digest in CASES:
    pathlib.Path("plan").write_text(stairwell(sofa))
    began = time.monotonic()
    run = subprocess.run([PROGRAM, "solve", "plan", "--evidence", "evidence"], stdout=subprocess.PIPE)
    print(f"{' '.join(sofa.split())}: {time.monotonic() - began:.3f} s")

    written = run.stdout + pathlib.Path("evidence").read_bytes()
    assert run.returncode == expected_code, run.stdout
    assert hashlib.sha256(written).hexdigest()[:16] == expected_digest, f"{sofa}: the answer changed"
    if expected_code != UNDECIDED:
        subprocess.run([PROGRAM, "check", "plan", "evidence"], check=True, stdout=subprocess.DEVNULL)

# This cap is large enough that the part which is set aside can't hide a chart that's undercounted.
CAP = 96
pathlib.Path("plan").write_text(stairwell("1570 650"))
reports = set()
for cpus in (1, 64):
    run = run_on(cpus, ["solve", "plan", "--memory", str(CAP)])
    reports.add(run.report)
    print(f"{run.peak_mib:.0f} of {CAP} MiB on {run.threads} threads")
    assert run.peak_mib <= CAP, "it went over its memory cap"
assert len(reports) == 1 and "memory cap" in reports.pop(), "both should give up at the same point"
