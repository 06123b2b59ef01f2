#!/usr/bin/env python3
"""Checks that README.md shows the real plan and answers, and that its commands run as they're shown."""
import os
import pathlib
import subprocess
import textwrap

from machine import PROGRAM

PROJECT = pathlib.Path(__file__).resolve().parent.parent
README = (PROJECT / "README.md").read_text()
os.symlink(PROJECT / "examples", "examples")
os.mkdir("tmp")
os.symlink(PROGRAM, "tmp/sofa")


def expect_shown(text):
    assert f"\n\n{textwrap.indent(text, '    ')}\n" in README, f"README.md doesn't show this:\n{text}"


expect_shown(pathlib.Path("examples/dogleg.plan").read_text())
for name in ["dogleg", "three-seater"]:
    expect_shown(subprocess.run([PROGRAM, "solve", f"examples/{name}.plan"], capture_output=True, text=True).stdout)

commands = [line for line in README.splitlines() if line.startswith("    tmp/sofa ")]
assert commands, "README.md shows no commands"
for command in commands:
    subprocess.run(command, shell=True, check=True)
