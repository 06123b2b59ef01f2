#!/usr/bin/env python3
"""Solves a stairwell of 80 flights for six sofas that only just fit or don't, and times each."""
import hashlib
import pathlib
import subprocess
import time

from machine import PROGRAM
from plans import CHAISE, stairwell
from solving import FITS, NO_ROUTE, UNDECIDED, expect_evidence_to_hold, expect_to_run_out, write_plan

# The digests are of all that's written. Apart from a tight spot, that's what the untuned search wrote.
CASES = [
    ("1569 650", FITS, "824677dd34750b9e"),
    ("1570 650", UNDECIDED, "f1390d62c3d643af"),
    ("1571 650", NO_ROUTE, "1354b378e8b34c82"),
    ("1389 550" + CHAISE, FITS, "241b681b0a990576"),
    ("1390 550" + CHAISE, UNDECIDED, "5bf2440bd57a9047"),
    ("1391 550" + CHAISE, NO_ROUTE, "921bfc0e1e32748b"),
]

for sofa, expected_code, expected_digest in CASES:
    write_plan(stairwell(sofa))
    began = time.monotonic()
    run = subprocess.run([PROGRAM, "solve", "plan", "--evidence", "evidence"], stdout=subprocess.PIPE)
    print(f"{' '.join(sofa.split())}: {time.monotonic() - began:.3f} s")

    written = run.stdout + pathlib.Path("evidence").read_bytes()
    assert run.returncode == expected_code, run.stdout
    assert hashlib.sha256(written).hexdigest()[:16] == expected_digest, f"{sofa}: the answer changed"
    if expected_code != UNDECIDED:
        expect_evidence_to_hold()

# This cap is large enough that the part which is set aside can't hide a chart that's undercounted.
expect_to_run_out(stairwell("1570 650"), 96)
