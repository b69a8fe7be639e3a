#!/usr/bin/env python3
"""Checks that idle crowds and forking don't change the ring's predictions by more than a fifth.

Set PROGRAM to the built program. It takes a few minutes, and needs an idle machine with four cores.
"""
import os
import re
import sys

sys.path.insert(0, os.path.join(os.path.dirname(os.path.abspath(__file__)), "..", "test"))
os.environ["PROGRAM"] = os.path.abspath(os.environ["PROGRAM"])
from harness import FORKING_STAGE, fresh_folder, ring, whatif

OPTIONS = "--job-log jobs -s 50 --rounds 2 --trial 1s --warm-up 300ms"
RANGES = {"a": (33.4, 50.0), "b": (20.7, 31.1)}


def expect_true_gains(options="", **commands):
    with fresh_folder():
        chart = whatif(f"{OPTIONS} {options}", **commands).stdout
    gains = dict(re.findall(r"^(\w+) +50% .* \+([\d.]+)%", chart, re.MULTILINE))
    for name, (low, high) in RANGES.items():
        assert low <= float(gains.get(name, 0)) <= high, (name, commands)
    assert "if a needed" in chart and "bursts" not in chart and "too many" not in chart
    return chart


assert "Caution" not in expect_true_gains(**ring())
for name in "ab":
    for crowd in ["children 200", "threads 200", "children 100", "sessions 200"]:
        expect_true_gains(**ring(**{name: crowd}))

expect_true_gains("--helpers a", a=FORKING_STAGE, b=ring()["b"])
