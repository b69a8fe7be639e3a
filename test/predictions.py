#!/usr/bin/env python3
"""Checks that the bottleneck of a real workload is found.

The effect is huge so that it shows on a busy machine too. slow/accuracy.py measures the error.
"""
from harness import rates_in, stage, whatif

result = whatif(
    "--job-log jobs -s 90 --trial 1s --warm-up 200ms",
    light=stage("2 a b --in-flight 8"),
    heavy=stage("40 b a --log jobs"),
)
rates = rates_in(result.stdout)
assert rates["heavy", "90%"] > 1.25 * rates["(control)", "-"]
assert rates["heavy", "90%"] > 1.25 * rates["light", "90%"]
