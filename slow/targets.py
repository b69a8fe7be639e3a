#!/usr/bin/env python3
"""Checks that --target names the least work on real processes.

Set PROGRAM to the built program. It takes a few minutes, and needs an idle machine.
"""
import os
import sys
from xml.etree import ElementTree

sys.path.insert(0, os.path.join(os.path.dirname(os.path.abspath(__file__)), "..", "test"))
os.environ["PROGRAM"] = os.path.abspath(os.environ["PROGRAM"])
from harness import circle, fresh_folder, whatif

OPTIONS = "--job-log jobs --rounds 2 --trial 1s --warm-up 500ms --svg gains.svg"

# The controls do 50 jobs/s.
COMMANDS = circle(3, 10, 7, in_flight=1)


def expect_line(options, commands, follows, line):
    with fresh_folder():
        lines = whatif(f"{OPTIONS} {options}", **commands).stdout.splitlines()
        assert line in ElementTree.parse("gains.svg").getroot().itertext()
    at = lines.index(line)
    assert lines[at - 1].startswith(follows) and lines[at + 1].startswith("Control runs ranged from")


# Alone, api does about 71 jobs/s and db 58. The plan does 89.
for target, line in [
    ("40", "Target: 40 jobs/s is already reached."),
    ("53.50", "Target: 53.50 jobs/s is reached if db needed 40% less running time."),
    ("80", "Target: 80 jobs/s is reached if api needed 60% and db 40% less running time."),
    ("120", "Target: no change was found that reaches 120 jobs/s."),
]:
    expect_line(f"--plan api=60,db=40 --target {target}", COMMANDS, "Best plan", line)

# Both api, at 67 jobs/s, and db, at 61, reach the target with the same work.
for order in [["load", "api", "db"], ["db", "load", "api"]]:
    expect_line(
        "-s 50 --target 57",
        {name: COMMANDS[name] for name in order},
        "Largest gain",
        "Target: 57 jobs/s is reached if api needed 50% less running time.",
    )
