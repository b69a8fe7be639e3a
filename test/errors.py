#!/usr/bin/env python3
"""Checks that an error in a trial doesn't cost the user the trials that were completed."""
from pathlib import Path
from xml.etree import ElementTree

from harness import fresh_folder, pids_in, state_of, whatif

OPTIONS = (
    "--job-counter count --only a -s 50 --rounds 3 --warm-up 300ms --trial 300ms "
    "--helpers a --helpers b --svg gains.svg"
)
CAUTION = "Caution: an error stopped the run early."


def run_until(trial, mishap):
    """Runs a workload in which `mishap` takes the place of that trial's sixth job."""
    a = f"""
        echo $$ >> a.pids; trials=$(wc -l < a.pids); jobs=0
        while sleep 0.02; do
            jobs=$((jobs + 1))
            if [ $trials = {trial} ] && [ $jobs = 6 ]; then {mishap}; exec sleep 30; fi
            echo $jobs > count
        done
    """
    result = whatif(OPTIONS, exit_code=1, a=a, b="echo $$ >> b.pids; exec sleep 30")
    assert len(pids_in("a.pids")) == trial and "discarded" not in result.stderr
    assert not any(map(state_of, pids_in("a.pids") + pids_in("b.pids")))
    return result


for mishap, error in [("echo oops > count", "number"), ("mkfifo pipe; mv pipe count", "pipe")]:
    with fresh_folder():
        result = run_until(11, mishap)
        assert error in result.stderr.splitlines()[10]

        rows = [line.split() for line in result.stdout.splitlines()[1:3]]
        runs = [result.stderr.count(title) for title in ["] control:", "] a in 50%"]]
        assert [int(row[2]) for row in rows] == runs

        picture = " ".join(ElementTree.parse("gains.svg").getroot().itertext())
        for chart in [result.stdout, picture]:
            assert CAUTION in chart
            assert "processes of a ended" in chart and "processes of b" not in chart

# Two trials can't include three control runs.
with fresh_folder():
    result = run_until(3, "echo oops > count")
    assert result.stdout == "" and "number" in result.stderr and not Path("gains.svg").exists()

with fresh_folder():
    Path("count").write_text("oops\n")
    result = whatif("--job-counter count", exit_code=1, a="sleep 5", b="sleep 5")
    assert result.stdout == "" and "number" in result.stderr
