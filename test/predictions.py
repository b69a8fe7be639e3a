#!/usr/bin/env python3
"""Checks that the bottleneck of a real workload is found, and that a false gain is cautioned.

The effect is huge so that it shows on a busy machine too. slow/accuracy.py measures the error.
"""
import shlex
import sys
from xml.etree import ElementTree

from harness import rates_in, stage, whatif

result = whatif(
    "--job-log jobs -s 90 --trial 1s --warm-up 200ms --svg chart.svg",
    light=stage("2 a b --in-flight 8"),
    heavy=stage("40 b a --log jobs"),
)
rates = rates_in(result.stdout)
assert rates["heavy", "90%"] > 1.25 * rates["(control)", "-"]
assert rates["heavy", "90%"] > 1.25 * rates["light", "90%"]
assert {"light", "heavy"} <= set(ElementTree.parse("chart.svg").getroot().itertext())

# A timer sets this workload's pace, and pausing can't hold a timer back. It counts its jobs by
# rewriting a number.
PACED = """
import itertools, pathlib, time
for count in itertools.count(1):
    time.sleep(0.1)
    pathlib.Path("count").write_text(str(count))
"""
result = whatif(
    "--job-counter count --only idle -s 50 --trial 1s --warm-up 0s",
    paced=shlex.join([sys.executable, "-c", PACED]),
    idle="sleep 600",
)
assert "gains may be overstated" in result.stdout
