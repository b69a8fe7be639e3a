#!/usr/bin/env python3
"""Checks that a prediction doesn't depend on how a command arranges its processes.

Set PROGRAM to the built program. It takes a few minutes, and needs an idle machine with four cores.
"""
import os
import shlex
import sys

sys.path.insert(0, os.path.join(os.path.dirname(os.path.abspath(__file__)), "..", "test"))
os.environ["PROGRAM"] = os.path.abspath(os.environ["PROGRAM"])
from harness import fresh_folder, rates_in, stage, whatif


def expect_gain(truth, options, **commands):
    with fresh_folder():
        result = whatif(f"--job-log jobs --only chosen -s 50 --trial 1s {options}", **commands)
    rates = rates_in(result.stdout)
    error = rates["chosen", "50%"] / rates["(control)", "-"] / truth - 1
    assert abs(error) < 0.1, (error, commands)


# The chosen process has no part in the jobs. `timeout` puts the helpers in other process groups.
JOB = shlex.join([sys.executable, "-S", "-c", "import time\nwhile time.process_time() < 0.015: pass"])
for loop in [
    "timeout 600 sh -c " + shlex.quote(f"while :; do {JOB}; echo >> jobs; done"),
    f"while :; do timeout 600 {JOB}; echo >> jobs; done",
]:
    expect_gain(1, "--helpers loop", chosen="sha256sum /dev/zero", loop=loop)

# The chosen process does half of each job, so halving that gives a third more jobs.
SERVER = """
import os, random, signal, time
for name in "ab":
    try:
        os.mkfifo(name)
    except FileExistsError:
        pass
inbox, outbox = os.open("a", os.O_RDWR), os.open("b", os.O_RDWR)
os.write(inbox, b"j")
def work(job):
    done_at = time.thread_time() + 0.02
    while time.thread_time() < done_at:
        pass
    os.write(outbox, job)
"""

# It forks for each job, and leaves the kernel to clear its children away.
FORKING = """
signal.signal(signal.SIGCHLD, signal.SIG_IGN)
while True:
    job = os.read(inbox, 1)
    if os.fork() == 0:
        work(job)
        os._exit(0)
"""

# It has so many workers that /proc rounds much of their CPU time away.
POOL = """
pipes = [os.pipe() for _ in range(64)]
for own, _ in pipes:
    if os.fork() == 0:
        while True:
            work(os.read(own, 1))
while True:
    os.write(random.choice(pipes)[1], os.read(inbox, 1))
"""

for kind in [FORKING, POOL]:
    server = shlex.join([sys.executable, "-c", SERVER + kind])
    expect_gain(4 / 3, "--helpers chosen", chosen=server, last=stage("20 b a --log jobs"))
