#!/usr/bin/env python3
"""Checks who is paused, and that no process outlives the tool, however it ends."""
import signal
import subprocess

from harness import command_line, fresh_folder, pids_in, stage, state_of, wait_until, whatif

CHOSEN = "echo $$ >> chosen; exec " + stage("20 a b --in-flight 8")

# Besides its stage, this starts an orphan in a session of its own, and a child.
PARTNER = (
    "(setsid sleep 600 & echo $! >> partners); sleep 600 & echo $! >> partners; "
    "echo $$ >> partners; exec " + stage("2 b a --log jobs")
)
OPTIONS = "--job-log jobs --only chosen -s 90 --warm-up 0s"


def survivors():
    return [pid for pid in pids_in("chosen") + pids_in("partners") if state_of(pid)]


def are_partners_paused():
    assert all(state_of(pid) != "T" for pid in pids_in("chosen"))
    return [state_of(pid) for pid in pids_in("partners")[-3:]] == ["T"] * 3


with fresh_folder():
    whatif(OPTIONS + " --rounds 2 --trial 100ms", chosen=CHOSEN, partner=PARTNER)
    assert len(pids_in("chosen")) == 6 and not survivors()

for ending in [signal.SIGINT, signal.SIGTERM, signal.SIGHUP, signal.SIGKILL]:
    with fresh_folder():
        # This child ignores SIGTERM, so it has to be killed.
        stubborn = "(trap '' TERM; exec sleep 600) & echo $! >> chosen; " + CHOSEN
        tool = subprocess.Popen(
            command_line(OPTIONS + " --rounds 9 --trial 500ms", chosen=stubborn, partner=PARTNER),
            preexec_fn=lambda: [signal.signal(s, signal.SIG_DFL) for s in (signal.SIGINT, signal.SIGHUP)],
        )
        try:
            wait_until(are_partners_paused, "all of the partner's processes are paused")
            tool.send_signal(ending)
            assert tool.wait(30) == -ending, (ending, tool.returncode)
        finally:
            tool.kill()

        if ending == signal.SIGKILL:
            wait_until(lambda: not survivors(), "the workload has been killed")
        assert not survivors(), ending
