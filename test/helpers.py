#!/usr/bin/env python3
"""Checks that both charts say when --helpers may have hidden a restart, and only then."""
import re
import shlex
import sys
from xml.etree import ElementTree

from harness import fresh_folder, stage, whatif

OPTIONS = "--job-log jobs --only steady -s 50 --rounds 2 --warm-up 1s --trial 300ms --svg gains.svg"
CAUTION = r"Caution: processes of (\w+) ended during kept trials, and --helpers may have hidden a restart\."

WORKER = shlex.join([sys.executable, "-S", "-c", "import time; time.sleep(0.05); exit(1)"])
COMMANDS = {
    "supervisor": f"while :; do {WORKER} 2> /dev/null; done",
    # Its only helper ends before the first job.
    "steady": "sleep 0.05; exec " + stage("2 a a --in-flight 1 --log jobs"),
    "loop": "while :; do sleep 0.01; done",
    "idle": "exec sleep 600",
}

with fresh_folder():
    helpers = " --helpers idle --helpers loop --helpers steady --helpers supervisor --helpers loop"
    result = whatif(OPTIONS + helpers, **COMMANDS)
    picture = " ".join(" ".join(ElementTree.parse("gains.svg").getroot().itertext()).split())

assert "discarded" not in result.stderr
for chart in [result.stdout, picture]:
    assert re.findall(CAUTION, chart) == ["supervisor", "loop"]
