#!/usr/bin/env python3
"""Checks that no process outlives the tool."""
from harness import pids_in, stage, state_of, whatif

# Besides its stage, this starts an orphan in a session of its own, and a child that ignores SIGTERM.
UNRULY = (
    "echo $$ >> pids; (setsid sleep 600 & echo $! >> pids); "
    "(trap '' TERM; exec sleep 600) & echo $! >> pids; "
    "exec " + stage("4 b a --log jobs")
)
FIRST = "echo $$ >> pids; exec " + stage("2 a b --in-flight 8")

whatif("--job-log jobs --trial 100ms --warm-up 0s", first=FIRST, unruly=UNRULY)
assert len(pids_in("pids")) == 4
assert not any(state_of(pid) for pid in pids_in("pids"))
