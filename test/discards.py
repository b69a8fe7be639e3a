#!/usr/bin/env python3
"""Checks that real deaths and restarts discard their trials."""
import shlex
import sys

from harness import fresh_folder, stage, whatif

OPTIONS = "--job-log jobs --only first -s 50 --rounds 2 --warm-up 1s"
FIRST = stage("2 a b --in-flight 8")
LAST = stage("2 b a --log jobs")

WAIT = """
import os, sys, time
end = os.path.getsize("jobs") + 100 * len("done\\n")
while os.path.getsize("jobs") < end:
    time.sleep(0.01)
"""


def after_100_jobs(code):
    """Returns a single process that runs `code` once a hundred more jobs are completed."""
    return shlex.join([sys.executable, "-c", WAIT + code])


CRASH = after_100_jobs("sys.exit(1)")


def expect_all_discarded(reason, options="", **commands):
    with fresh_folder():
        open("jobs", "w").close()
        result = whatif(f"{OPTIONS} --trial 30s {options}", exit_code=1, **commands)
    assert result.stderr.count(f"discarded: {reason}") == 3


expect_all_discarded("last exited", first=FIRST, last="exit 3")
expect_all_discarded("last exited", first=FIRST, last=f"{LAST} & exec {CRASH}")
expect_all_discarded("no job", "--patience 200ms", first=FIRST, last="sleep 600")

# The command lives on, and restarts its child.
expect_all_discarded("last's process", first=FIRST, last=f"{LAST} & while :; do {CRASH}; done")

# A worker crashes too soon after its start to be listed.
SUPERVISOR = after_100_jobs("os.fork() or os._exit(1); os.wait(); time.sleep(600)")
expect_all_discarded("boss's process", first=FIRST, last=LAST, boss=SUPERVISOR)

# A process restarts itself, and so keeps its pid.
RELOAD = after_100_jobs("os.execv(sys.executable, sys.orig_argv)")
expect_all_discarded("app's process", first=FIRST, last=LAST, app=RELOAD)

# A shell loop that starts a process for each job is fine once that's declared.
LOOP = "while :; do sleep 0.02; done"
with fresh_folder():
    result = whatif(OPTIONS + " --trial 200ms --helpers loop", first=FIRST, last=LAST, loop=LOOP)
assert "discarded" not in result.stderr
