#!/usr/bin/env python3
"""Checks that real partners are resumed and may clean up, and that a bystander is left alone."""
import os
import shlex
import signal
import subprocess
import sys

from harness import command_line, fresh_folder, pids_in, stage, state_of, wait_until, whatif

# The partner's stage is in a session of its own. If it weren't resumed, no more jobs would come.
with fresh_folder():
    result = whatif(
        "--job-log jobs --only chosen -s 50 --rounds 2 --warm-up 100ms --trial 300ms --patience 10s",
        chosen=stage("10 a b --in-flight 1"),
        partner=f"setsid {stage('2 b a --log jobs')} & wait",
    )
assert "discarded" not in result.stderr

# The chosen process is always busy, so that its partner is paused nearly all the time.
BUSY = "until [ -s ready ]; do sleep 0.01; done; rm ready; exec " + stage("5 a a --in-flight 1 --log jobs")
TIDY = shlex.join([sys.executable, "-c", """
import os, signal
signal.pthread_sigmask(signal.SIG_BLOCK, [signal.SIGTERM])
print(os.getpid(), file=open("started", "a"), flush=True)
print("yes", file=open("ready", "w"), flush=True)
signal.sigwait([signal.SIGTERM])
print(os.getpid(), file=open("tidied", "a"), flush=True)
"""])


def block_signals():
    signal.pthread_sigmask(signal.SIG_BLOCK, signal.valid_signals())


def pending_signals(pid):
    with open(f"/proc/{pid}/status") as file:
        return [int(line.split()[1], 16) for line in file if line.startswith(("SigPnd", "ShdPnd"))]


# The bystander shares the tool's parent and group. Any signal that it's sent stops it, kills it or
# stays pending.
bystander = subprocess.Popen(["sleep", "600"], preexec_fn=block_signals)
try:
    for partner in [f"exec {TIDY}", f"setsid {TIDY} & wait"]:
        with fresh_folder():
            options = "--job-log jobs --only chosen -s 99 --rounds 9 --warm-up 0s --trial 500ms"
            tool = subprocess.Popen(command_line(options, chosen=BUSY, partner=partner))
            try:
                wait_until(
                    lambda: "T" in map(state_of, pids_in("started")), "the partner is paused"
                )
                tool.terminate()
                assert tool.wait(30) == -signal.SIGTERM
            finally:
                tool.kill()
            assert pids_in("tidied") == pids_in("started"), partner

    assert os.waitpid(bystander.pid, os.WNOHANG | os.WUNTRACED | os.WCONTINUED) == (0, 0)
    assert pending_signals(bystander.pid) == [0, 0]
finally:
    bystander.kill()
