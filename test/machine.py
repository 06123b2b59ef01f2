"""Runs the program as if on a machine with more CPUs, and measures it.

It never starts more threads than it has CPUs, whatever STET_CORES says. So strace changes what the
system tells it. Where that can't be done, it gets this machine's, and test/threads.py says so."""
import collections
import functools
import os
import pathlib
import re
import shutil
import subprocess
import time

PROGRAM = os.environ["PROGRAM"]
Run = collections.namedtuple("Run", "code report peak_mib threads seconds")


def strace(cpus):
    mask = (2**cpus - 1).to_bytes(8, "little").hex()
    inject = f"--inject=sched_getaffinity:poke_exit=@arg3={mask}"
    return ["strace", "-f", "--seccomp-bpf", "-o", "trace", "--trace=sched_getaffinity,clone,clone3", inject]


@functools.cache
def can_trace():
    return shutil.which("strace") and subprocess.run(strace(1) + ["true"], capture_output=True).returncode == 0


def run_on(cpus, arguments):
    """There can be up to 64 CPUs. The threads that it started are None if they couldn't be counted."""
    command = (strace(cpus) if can_trace() else []) + [PROGRAM] + arguments
    began = time.monotonic()
    child = subprocess.Popen(command, stdout=subprocess.PIPE, env={**os.environ, "STET_CORES": str(cpus)})
    report = child.stdout.read().decode()
    _, status, usage = os.wait4(child.pid, 0)
    seconds = time.monotonic() - began
    threads = 1 + len(re.findall(r"clone3?\(", pathlib.Path("trace").read_text())) if can_trace() else None
    return Run(os.waitstatus_to_exitcode(status), report, usage.ru_maxrss / 1024, threads, seconds)
