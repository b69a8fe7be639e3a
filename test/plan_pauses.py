#!/usr/bin/env python3
"""Checks who is paused in a plan's trial, what the clock loses, and that no process is left."""
import re
import subprocess
import time

from harness import command_line, fresh_folder, pids_in, stage, state_of

# Each command notes its pid. The two stages always have work to do.
COMMANDS = {
    name: f"echo $$ >> {name}; exec {command}"
    for name, command in {
        "partner": "sleep 600",
        "idle": "sleep 600",
        "large": stage("5 a a --in-flight 1 --log jobs"),
        "small": stage("5 b b --in-flight 1"),
    }.items()
}
OPTIONS = "--job-log jobs --warm-up 200ms --trial 400ms"


def all_pids():
    return [pid for name in COMMANDS for pid in pids_in(name)]


for plan, paused in [
    ("large=80,small=20", {"partner", "idle", "small"}),
    ("idle=90,large=80,small=80", {"partner"}),
]:
    with fresh_folder():
        tool = subprocess.Popen(
            command_line(f"{OPTIONS} --rounds 2 --plan {plan}", **COMMANDS), stderr=subprocess.PIPE, text=True
        )
        seen_paused = set()
        while tool.poll() is None:
            seen_paused.update(pid for pid in all_pids() if state_of(pid) == "T")
            time.sleep(0.002)

        trials = [line for line in tool.stderr if line.startswith("[")]
        of_plan = [at for at, trial in enumerate(trials) if f"] plan {plan}: " in trial]
        assert tool.returncode == 0 and len(of_plan) == 2 and not any(map(state_of, all_pids()))
        for at in of_plan:
            assert {name for name in COMMANDS if pids_in(name)[at] in seen_paused} == paused, trials[at]

            # The clock loses at most 80%, apart from a look that comes late.
            elapsed, delay = map(int, re.search(r"in (\d+) ms - (\d+) ms", trials[at]).groups())
            assert 0 < delay < 0.9 * elapsed, trials[at]
