#!/usr/bin/env python3
"""Checks that a prediction doesn't depend on how a command arranges its processes.

Set PROGRAM to the built program. It takes a few minutes, and needs an idle machine with four cores.
"""
import os
import shlex
import sys

sys.path.insert(0, os.path.join(os.path.dirname(os.path.abspath(__file__)), "..", "test"))
os.environ["PROGRAM"] = os.path.abspath(os.environ["PROGRAM"])
from harness import fresh_folder, rates_in, whatif


def expect_gain(truth, options, **commands):
    with fresh_folder():
        result = whatif(f"--job-log jobs --only chosen -s 50 --trial 1s {options}", **commands)
    rates = rates_in(result.stdout)
    error = rates["chosen", "50%"] / rates["(control)", "-"] / truth - 1
    assert abs(error) < 0.1, (error, commands)


# The chosen process has no part in the jobs. `timeout` puts the helpers in other process groups.
JOB = shlex.join([sys.executable, "-S", "-c", "import time\nwhile time.process_time() < 0.015: pass"])
for loop in [
    "timeout 600 sh -c " + shlex.quote(f"while :; do {JOB}; echo >> jobs; done"),
    f"while :; do timeout 600 {JOB}; echo >> jobs; done",
]:
    expect_gain(1, "--helpers loop", chosen="sha256sum /dev/zero", loop=loop)
