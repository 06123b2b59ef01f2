#!/usr/bin/env python3
"""Sends each output to standard output, by each of its names. It then gets just the bytes that a file
would, and standard error gets just the report. An output that goes anywhere else moves nothing."""
import itertools
import os
import pathlib
import subprocess

from machine import PROGRAM
from plans import SLANT
from solving import FITS, NO_ROUTE, UNDECIDED

STAIRS = """sofa 2000 900 750
room -2000..850 -3500..0
flight 0..850 0..2500 north
landing 0..1800 2500..3450
flight 950..1800 0..2500 south
room 950..4500 -3500..0
ceiling 0..1800 0..2500 2010
start -500 -1750
goal 2800 -1750
"""
STUDY = """sofa 2200 750
room 0..7000 -3500..-100
room 0..3000 0..2050
room 3100..7000 0..4000
room 3000..3100 1000..1800
start 3500 -1800
goal 5000 2000
"""
PLANS = {
    FITS: STAIRS,
    NO_ROUTE: STUDY + "room 1550..2350 -100..0\n",
    UNDECIDED: STUDY + "room 1550..2300 -100..0\nroom 3600..4350 -100..0\n",
}
OPTIONS = ["--evidence", "--picture"]
STREAM_NAMES = ["/dev/stdout", "/dev/fd/1", "/proc/self/fd/1", "link-stdout", "/dev/fd/{}"]
os.symlink("/dev/stdout", "link-stdout")
os.symlink("out", "link-out")


def solve(arguments, stdout, stderr=subprocess.PIPE):
    return subprocess.run([PROGRAM, "solve", "plan", *arguments], stdout=stdout, stderr=stderr)


def open_ends(kind):
    """Returns a descriptor that reads what the other writes."""
    for name in ["out", "hard-out"]:
        pathlib.Path(name).unlink(missing_ok=True)
    if kind == "pipe":
        return os.pipe()
    if kind == "file":
        pathlib.Path("out").touch()
    else:
        os.mkfifo("out")
    os.link("out", "hard-out")
    reader = os.open("out", os.O_RDONLY | os.O_NONBLOCK)
    os.set_blocking(reader, True)
    return reader, os.open("out", os.O_WRONLY)


def through(kind, arguments):
    """Returns the exit code, what came through standard output, and what came through standard error."""
    reader, writer = open_ends(kind)
    command = [PROGRAM, "solve", "plan"] + [argument.format(writer) for argument in arguments]
    child = subprocess.Popen(command, stdout=writer, stderr=subprocess.PIPE, pass_fds=[writer])
    os.close(writer)
    if kind == "file":
        child.wait()
    with open(reader, "rb") as stream:
        output = stream.read()
    assert kind != "file" or pathlib.Path("out").read_bytes() == output, f"{arguments} replaced the file"
    return child.wait(), output, child.stderr.read()


for code, plan in PLANS.items():
    pathlib.Path("plan").write_text(plan)
    report = solve(["--evidence", "a", "--picture", "b"], subprocess.PIPE).stdout
    saved = dict(zip(OPTIONS, [pathlib.Path(name).read_bytes() for name in "ab"]))
    for kind, (option, other) in itertools.product(["file", "pipe", "named pipe"], [OPTIONS, OPTIONS[::-1]]):
        names = STREAM_NAMES + ([] if kind == "pipe" else ["out", "./out", "link-out", "hard-out"])
        for name in names:
            case = f"{option} {name} to a {kind}"
            assert through(kind, [option, name]) == (code, saved[option], report), case
            assert through(kind, [option, name, other, "a"]) == (code, saved[option], report), case
            assert pathlib.Path("a").read_bytes() == saved[other], case
            assert through(kind, [option, name, other, "/dev/stdout"])[:2] == (2, b""), case
        for name in ["a", "/dev/null"]:
            assert through(kind, [option, name]) == (code, report, b""), f"{option} {name} to a {kind}"

    for name in ["/dev/null", "/dev/stdout"]:
        run = solve(["--evidence", name], subprocess.DEVNULL)
        assert (run.returncode, run.stderr) == (code, b""), f"{name} to /dev/null"

    # After >>, a stream's name adds to the file, but no earlier answer stays in one that's named itself.
    for name, kept in [("/dev/stdout", b"earlier\n"), ("log", b"")]:
        pathlib.Path("log").write_bytes(b"earlier\n")
        with open("log", "ab") as log:
            assert solve(["--evidence", name], log).stderr == report, f"{name} after >>"
        assert pathlib.Path("log").read_bytes() == kept + saved["--evidence"], f"{name} after >>"

    # After 2>&1, the report follows the evidence in the stream, but stays out of a file that's named itself.
    for name, added in [("/dev/stdout", report), ("log", b"")]:
        with open("log", "wb") as log:
            assert solve(["--evidence", name], log, log).returncode == code
        assert pathlib.Path("log").read_bytes() == saved["--evidence"] + added, f"{name} after 2>&1"

# `check` accepts a route that has come that way, through a file or straight from the pipe.
pathlib.Path("plan").write_text(STAIRS)
code, _, report = through("file", ["--evidence", "out"])
assert code == FITS and report.startswith(b"The sofa fits.")
subprocess.run([PROGRAM, "check", "plan", "out"], check=True)
with subprocess.Popen([PROGRAM, "solve", "plan", "--evidence", "/dev/stdout"], stdout=subprocess.PIPE) as solver:
    subprocess.run([PROGRAM, "check", "plan", "/dev/stdin"], stdin=solver.stdout, check=True)

# A search that runs out of memory keeps the two apart as well.
pathlib.Path("plan").write_text(SLANT)
run = solve(["--memory", "16", "--evidence", "/dev/stdout"], subprocess.PIPE)
assert (run.returncode, run.stdout) == (UNDECIDED, b"undecided\n") and b"memory cap" in run.stderr

# A report that's lost is an error, wherever it was going.
pathlib.Path("plan").write_text(PLANS[UNDECIDED])
with open("/dev/full", "w") as full:
    assert solve(["--evidence", "/dev/stdout"], subprocess.PIPE, full).returncode == 2
