#!/usr/bin/env python3
"""Names the plan and both outputs in every way. A run is refused just when two of them are one file,
and then it overwrites nothing. Otherwise it changes its outputs, and nothing else."""
import itertools
import os
import pathlib
import subprocess
import tempfile

PROGRAM = os.environ["PROGRAM"]
PLAN = "sofa 1500 800\nroom 0..5000 0..1000\nstart 1000 500\ngoal 4000 500\n"
BEFORE = {"plan": PLAN, "old": "an earlier answer\n", "new": None}
BEGINNINGS = {"--evidence": "route\n", "--picture": "<svg "}


def names_of(file):
    hard_links = [f"hard-{file}"] if BEFORE[file] else []
    return [file, f"here/./{file}", f"link-{file}"] + hard_links


def furnish(folder):
    (folder / "here").symlink_to(".")
    for file, text in BEFORE.items():
        (folder / f"link-{file}").symlink_to(file)
        if text:
            (folder / file).write_text(text)
            os.link(folder / file, folder / f"hard-{file}")


def try_names(folder, plan_name, outputs):
    command = [PROGRAM, "solve", plan_name]
    for option, _, name in outputs:
        command += [option, name]
    with open(folder / "plan") as plan:
        run = subprocess.run(command, cwd=folder, stdin=plan, capture_output=True, text=True)
    after = {file: (folder / file).read_text() if (folder / file).exists() else None for file in BEFORE}

    files = ["plan"] + [file for _, file, _ in outputs]
    if len(set(files)) < len(files):
        assert run.returncode == 2 and "would overwrite" in run.stderr, f"{command[1:]} wasn't refused"
        # A link to a new file is only known to be that file once the evidence has been saved there.
        if files[1:] == ["new", "new"] and command.count("link-new") == 1:
            assert after.pop("new").startswith(BEGINNINGS["--evidence"])
    else:
        assert run.returncode == 0, f"{command[1:]}: {run.stderr}"
        for option, file, name in outputs:
            assert (folder / name).read_text().startswith(BEGINNINGS[option]), f"{command[1:]} lost {name}"
            del after[file]
    for file, text in after.items():
        assert text == BEFORE[file], f"{command[1:]} changed {file}"


def choices(option):
    return [[]] + [[(option, file, name)] for file in BEFORE for name in names_of(file)]


for plan_name, evidence, picture in itertools.product(["-"] + names_of("plan"), *map(choices, BEGINNINGS)):
    with tempfile.TemporaryDirectory(dir=".") as folder:
        furnish(pathlib.Path(folder))
        try_names(pathlib.Path(folder), plan_name, evidence + picture)

# Pipes have no path to compare, and two of them are still different outputs.
pipes = [os.pipe() for _ in BEGINNINGS]
options = [f"{option}=/dev/fd/{end}" for option, (_, end) in zip(BEGINNINGS, pipes)]
subprocess.run([PROGRAM, "solve", "-"] + options, input=PLAN.encode(), pass_fds=[end for _, end in pipes], check=True)
for beginning, (end, _) in zip(BEGINNINGS.values(), pipes):
    assert os.read(end, 100).decode().startswith(beginning)
