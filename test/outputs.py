#!/usr/bin/env python3
"""Names the plan and both outputs in every way. A run is refused just when an output holds a valid plan
or both are one file, and then it overwrites nothing. Otherwise it changes its outputs, and nothing else."""
import fcntl
import itertools
import os
import pathlib
import subprocess
import tempfile

from machine import PROGRAM, run_on

PLAN = "sofa 1500 800\nroom 0..5000 0..1000\nstart 1000 500\ngoal 4000 500\n"
PLANS = {"plan": PLAN, "other": "# Next door\n" + PLAN.replace("1500", "1600")}
BEFORE = {**PLANS, "old": "an earlier answer\n", "new": None}
BEGINNINGS = {"--evidence": "route\n", "--picture": "<svg "}


def names_of(file):
    hard_links = [f"hard-{file}"] if BEFORE[file] else []
    return [file, f"here/./{file}", f"link-{file}"] + hard_links


def furnish(folder):
    (folder / "here").symlink_to(".")
    for file, text in BEFORE.items():
        (folder / f"link-{file}").symlink_to(file)
        if text:
            (folder / file).write_text(text)
            os.link(folder / file, folder / f"hard-{file}")


def try_names(folder, plan_name, outputs):
    command = [PROGRAM, "solve", "-" if plan_name == "piped" else plan_name]
    for option, _, name in outputs:
        command += [option, name]
    with open(folder / "plan") as plan:
        source = {"input": PLAN} if plan_name == "piped" else {"stdin": plan}
        run = subprocess.run(command, cwd=folder, capture_output=True, text=True, **source)
    after = {file: (folder / file).read_text() if (folder / file).exists() else None for file in BEFORE}

    files = list(PLANS) + [file for _, file, _ in outputs]
    if len(set(files)) < len(files):
        assert run.returncode == 2 and "would overwrite" in run.stderr, f"{command[1:]} wasn't refused"
        # A link to a new file is only known to be that file once the evidence has been saved there.
        if files[len(PLANS):] == ["new", "new"] and command.count("link-new") == 1:
            assert after.pop("new").startswith(BEGINNINGS["--evidence"])
    else:
        assert run.returncode == 0, f"{command[1:]}: {run.stderr}"
        for option, file, name in outputs:
            assert (folder / name).read_text().startswith(BEGINNINGS[option]), f"{command[1:]} lost {name}"
            del after[file]
    for file, text in after.items():
        assert text == BEFORE[file], f"{command[1:]} changed {file}"


def choices(option):
    return [[]] + [[(option, file, name)] for file in BEFORE for name in names_of(file)]


for plan_name, evidence, picture in itertools.product(["-", "piped"] + names_of("plan"), *map(choices, BEGINNINGS)):
    with tempfile.TemporaryDirectory(dir=".") as folder:
        furnish(pathlib.Path(folder))
        try_names(pathlib.Path(folder), plan_name, evidence + picture)

# Pipes have no path to compare, and two of them are still different outputs.
pipes = [os.pipe() for _ in BEGINNINGS]
options = [f"{option}=/dev/fd/{end}" for option, (_, end) in zip(BEGINNINGS, pipes)]
subprocess.run([PROGRAM, "solve", "-"] + options, input=PLAN.encode(), pass_fds=[end for _, end in pipes], check=True)
for beginning, (end, _) in zip(BEGINNINGS.values(), pipes):
    assert os.read(end, 100).decode().startswith(beginning)

# A plan is safe behind a descriptor too.
for name in ["/dev/stdout", "/dev/fd/1", "/dev/fd/{}"]:
    for mode in ["a", "r+"]:
        pathlib.Path("other").write_text(PLAN)
        with open("other", mode) as other:
            command = [PROGRAM, "solve", "-", "--evidence", name.format(other.fileno())]
            streams = {"stdout": other, "stderr": subprocess.PIPE, "pass_fds": [other.fileno()]}
            run = subprocess.run(command, input=PLAN, text=True, **streams)
        assert run.returncode == 2 and "would overwrite" in run.stderr, f"{name} wasn't refused"
        assert pathlib.Path("other").read_text() == PLAN

# So is one in a named pipe, which can only be known by its name.
os.mkfifo("named-pipe")
command = [PROGRAM, "solve", "named-pipe", "--evidence", "./named-pipe"]
with subprocess.Popen(["timeout", "60"] + command, stderr=subprocess.PIPE) as child:
    pathlib.Path("named-pipe").write_text(PLAN)
    assert child.wait() == 2 and b"would overwrite named-pipe" in child.stderr.read(), "a named pipe wasn't refused"

# So is one that's saved after the run began. A proof that overfills its pipe holds the run up meanwhile.
pathlib.Path("fence").write_text(
    "sofa 900 501\nroom -9000..9000 0..8000\nstart -5000 4000\ngoal 5000 4000\n"
    + "".join(f"obstacle 0..0 {y}..{y}\n" for y in range(0, 8000, 500))
)
reader, writer = os.pipe()
capacity = fcntl.fcntl(writer, fcntl.F_SETPIPE_SZ, 4096)
command = [PROGRAM, "solve", "fence", f"--evidence=/dev/fd/{writer}", "--picture=late"]
with subprocess.Popen(command, pass_fds=[writer], stderr=subprocess.PIPE) as child, open(reader, "rb", 0) as proof:
    os.close(writer)
    proof.read(1)
    pathlib.Path("late").write_text(PLAN)
    assert len(proof.readall()) > capacity, "the proof is too short to hold the run up"
    assert child.wait() == 2 and b"would overwrite" in child.stderr.read(), "a late plan wasn't refused"
assert pathlib.Path("late").read_text() == PLAN

# Finding that a large file is no plan keeps within the memory cap, whatever its lines are like.
for beginning, filler in [("barrier\n", "B" * 100 + "\n"), (PLAN, "\0"), ("# ", "x"), ("", " ")]:
    with open("large", "w") as large:
        large.write(beginning)
        large.writelines(filler * (100_000 // len(filler)) for _ in range(400))
    pathlib.Path("plan").write_text(PLAN)
    run = run_on(1, ["solve", "plan", "--evidence", "large", "--memory", "24"])
    assert run.code == 0 and run.peak_mib <= 24, f"{run.peak_mib:.0f} MiB for a file of {filler!r}"
