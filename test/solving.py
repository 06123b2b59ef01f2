"""Solves a plan under a memory cap, and checks what every large run has to get right.

A child's peak memory starts out as the script's own, so no large plan or output is held whole."""
import filecmp
import os
import subprocess

from machine import PROGRAM, run_on

FITS, NO_ROUTE, UNDECIDED = 0, 1, 3
OUTPUTS = ["evidence", "picture"]


def write_plan(plan):
    """The plan is a text, or yields one in pieces."""
    with open("plan", "w") as file:
        file.writelines([plan] if isinstance(plan, str) else plan)


def solve(cap, cpus=64, options=()):
    """Solves the plan that was last written. Returns the run, having checked its peak memory."""
    outputs = [word for name in OUTPUTS for word in (f"--{name}", name)]
    run = run_on(cpus, ["solve", "plan", *outputs, "--memory", str(cap), *options])
    headline = run.report.partition("\n")[0]
    print(f"{run.peak_mib:.0f} of {cap} MiB on {run.threads} threads in {run.seconds:.1f} s: {headline}")
    assert run.peak_mib <= cap, "it went over its memory cap"
    return run


def expect_evidence_to_hold(options=()):
    subprocess.run([PROGRAM, "check", "plan", "evidence", *options], check=True, stdout=subprocess.DEVNULL)


def expect(plan, cap, code, machines=(1, 64), margin=None, asks_for_threads=False):
    """Each machine is a number of CPUs, which it may ask for with --threads too. All have to write the same
    bytes, and any route or barrier has to hold. Returns the runs."""
    write_plan(plan)
    options = [] if margin is None else ["--margin", str(margin)]
    runs = []
    for cpus in machines:
        run = solve(cap, cpus, options + (["--threads", str(cpus)] if asks_for_threads else []))
        assert run.code == code, run.report
        if runs:
            filecmp.clear_cache()
            is_same = all(filecmp.cmp(name, f"last-{name}", shallow=False) for name in OUTPUTS)
            assert is_same and run.report == runs[0].report, "the answer depends on the machine"
        elif code != UNDECIDED:
            expect_evidence_to_hold(options)
        for name in OUTPUTS:
            os.replace(name, f"last-{name}")
        runs.append(run)
    return runs


def expect_to_run_out(plan, cap, machines=(1, 64), margin=None):
    assert "memory cap" in expect(plan, cap, UNDECIDED, machines, margin)[0].report
