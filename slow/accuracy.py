#!/usr/bin/env python3
"""Compares predictions with what really speeding a process up gives.

Set PROGRAM to the built program. It takes a few minutes, and needs an idle machine with four cores.
"""
import os
import sys

sys.path.insert(0, os.path.join(os.path.dirname(os.path.abspath(__file__)), "..", "test"))
os.environ["PROGRAM"] = os.path.abspath(os.environ["PROGRAM"])
from harness import fresh_folder, rates_in, stage, whatif

COSTS = {"first": 12, "last": 8}


def measure(costs, in_flight, options=""):
    with fresh_folder():
        result = whatif(
            f"--job-log jobs -s 50 --trial 1s --warm-up 500ms {options}",
            first=stage(f"{costs['first']} a b --in-flight {in_flight}"),
            last=stage(f"{costs['last']} b a --log jobs"),
        )
    return rates_in(result.stdout)


errors = {}
for in_flight in [1, 8]:  # The stages take turns, or work side by side.
    predicted = measure(COSTS, in_flight)
    for name, cost in COSTS.items():
        truth = measure({**COSTS, name: cost / 2}, in_flight, "--only first")["(control)", "-"]
        errors[name, in_flight] = predicted[name, "50%"] / truth - 1

for (name, in_flight), error in errors.items():
    print(f"{name}, with {in_flight} in flight: {error:+.1%}")
assert all(abs(error) < 0.05 for error in errors.values())
