#!/usr/bin/env python3
"""Checks that a crowd that's too large to follow is named. slow/crowds.py measures smaller ones."""
from xml.etree import ElementTree

from harness import fresh_folder, ring, whatif

OPTIONS = "--job-log jobs --only a -s 50 --rounds 2 --trial 300ms --warm-up 100ms --svg gains.svg"
CAUTION = "Caution: b has too many threads or processes to follow, so gains may be understated."

with fresh_folder():
    result = whatif(OPTIONS, **ring(b="threads 1000"))
    picture = " ".join(ElementTree.parse("gains.svg").getroot().itertext())

for chart in [result.stdout, picture]:
    assert CAUTION in chart and "a has too many" not in chart and "bursts" not in chart
