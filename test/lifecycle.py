#!/usr/bin/env python3
"""Checks who is paused, and that no process outlives the tool, however it ends."""
import os
import signal
import subprocess
import time

from harness import command_line, fresh_folder, pids_in, stage, state_of, wait_until

CHOSEN = "echo $$ >> chosen; exec " + stage("20 a b --in-flight 8")

# Besides its stage, this starts an orphan in a session of its own, and a child.
PARTNER = (
    "(setsid sleep 600 & echo $! >> partners); sleep 600 & echo $! >> partners; "
    "echo $$ >> partners; exec " + stage("2 b a --log jobs")
)
OPTIONS = "--job-log jobs --only chosen -s 90 --warm-up 0s"


def allow_signals():
    """A script that's run in the background or under nohup starts with these ignored."""
    for number in [signal.SIGINT, signal.SIGHUP]:
        signal.signal(number, signal.SIG_DFL)


def survivors():
    return [pid for pid in pids_in("chosen") + pids_in("partners") if state_of(pid)]


def are_partners_paused():
    return [state_of(pid) for pid in pids_in("partners")[-3:]] == ["T"] * 3


with fresh_folder():
    tool = subprocess.Popen(
        command_line(OPTIONS + " --rounds 2 --trial 500ms", chosen=CHOSEN, partner=PARTNER),
        stderr=subprocess.PIPE,
        text=True,
    )
    seen_paused = set()
    while tool.poll() is None:
        seen_paused.update(pid for pid in pids_in("chosen") + pids_in("partners") if state_of(pid) == "T")
        time.sleep(0.002)

    trials = [line for line in tool.stderr if line.startswith("[")]
    assert tool.returncode == 0 and len(trials) == 8 and not survivors(), trials
    for at, trial in enumerate(trials):
        assert (pids_in("chosen")[at] in seen_paused) == ("placebo" in trial), trial
        for pid in pids_in("partners")[3 * at : 3 * at + 3]:
            assert (pid in seen_paused) == ("control" not in trial), trial

for ending in [signal.SIGINT, signal.SIGTERM, signal.SIGHUP, signal.SIGKILL]:
    with fresh_folder():
        # This child ignores SIGTERM, so it has to be killed.
        stubborn = "(trap '' TERM; exec sleep 600) & echo $! >> chosen; " + CHOSEN
        tool = subprocess.Popen(
            command_line(OPTIONS + " --rounds 9 --trial 500ms", chosen=stubborn, partner=PARTNER),
            preexec_fn=allow_signals,
        )
        try:
            wait_until(are_partners_paused, "all of the partner's processes are paused")
            tool.send_signal(ending)
            assert tool.wait(30) == -ending, (ending, tool.returncode)
        finally:
            tool.kill()

        if ending == signal.SIGKILL:
            wait_until(lambda: not survivors(), "the workload has been killed")
        assert not survivors(), ending

# A keeper is killed, so the tool has to end that command's processes itself.
with fresh_folder():
    partner = "echo $PPID >> keepers; trap '' TERM HUP; " + PARTNER
    tool = subprocess.Popen(
        command_line(OPTIONS + " --rounds 9 --trial 500ms", chosen=CHOSEN, partner=partner),
        stderr=subprocess.PIPE,
        text=True,
    )
    try:
        wait_until(are_partners_paused, "all of the partner's processes are paused")
        os.kill(pids_in("keepers")[-1], signal.SIGKILL)
        next(line for line in tool.stderr if "discarded" in line)
        tool.terminate()
        assert tool.wait(30) == -signal.SIGTERM
        assert not survivors(), survivors()
    finally:
        tool.kill()
        for pid in survivors():
            os.kill(pid, signal.SIGKILL)

# Ctrl-C still shows what the completed trials found.
with fresh_folder():
    tool = subprocess.Popen(
        command_line(OPTIONS + " --rounds 99 --trial 100ms", chosen=CHOSEN, partner=PARTNER),
        stdout=subprocess.PIPE,
        stderr=subprocess.PIPE,
        text=True,
        preexec_fn=allow_signals,
    )
    next(line for line in tool.stderr if line.startswith("[8/"))
    tool.send_signal(signal.SIGINT)
    assert "predicted gain" in tool.communicate(timeout=30)[0]
    assert tool.returncode == -signal.SIGINT and not survivors()
