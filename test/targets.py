#!/usr/bin/env python3
"""Checks that both charts answer --target, however the run ends. slow/targets.py checks the choice."""
import signal
import subprocess
from xml.etree import ElementTree

from harness import command_line, fresh_folder, stage, whatif

OPTIONS = "--job-log jobs --only chosen -s 50 --warm-up 0s --trial 50ms --svg chart.svg"
WORKLOAD = {"chosen": stage("2 a a --in-flight 1 --log jobs"), "idle": "exec sleep 600"}


def expect_line(line, report):
    picture = [text for text in ElementTree.parse("chart.svg").getroot().itertext() if text.strip()]
    for lines in [report.splitlines(), picture]:
        assert [other for other in lines if other.startswith("Target")] == [line], lines
        assert lines[lines.index(line) + 1].startswith("Control runs ranged from"), lines


# A target adds no trial, and there's no line without a chart.
for options, count in [("--target 0.001", 27), ("--target 1000000000 --only api -s 50", 12)]:
    result = whatif(f"--job-log jobs {options}", exit_code=1, api="true", db="true")
    assert result.stdout == "" and f"[1/{count}]" in result.stderr

# A target that's out of reach isn't an error.
with fresh_folder():
    result = whatif(OPTIONS + " --target 1000000000", **WORKLOAD)
    expect_line("Target: no change was found that reaches 1000000000 jobs/s.", result.stdout)

# Ctrl-C comes after three rounds.
with fresh_folder():
    tool = subprocess.Popen(
        command_line(OPTIONS + " --rounds 99 --target 00.010", **WORKLOAD),
        stdout=subprocess.PIPE,
        stderr=subprocess.PIPE,
        text=True,
        preexec_fn=lambda: signal.signal(signal.SIGINT, signal.SIG_DFL),
    )
    next(line for line in tool.stderr if line.startswith("[12/"))
    tool.send_signal(signal.SIGINT)
    expect_line("Target: 00.010 jobs/s is already reached.", tool.communicate(timeout=30)[0])
    assert tool.returncode == -signal.SIGINT

# The job file becomes a pipe in the eleventh trial, which is an error.
with fresh_folder():
    spoiler = "echo >> trials; if [ $(wc -l < trials) = 11 ]; then mkfifo pipe; mv pipe jobs; fi"
    workload = {**WORKLOAD, "chosen": f"{spoiler}; exec {WORKLOAD['chosen']}"}
    result = whatif(OPTIONS + " --target 0.001", exit_code=1, **workload)
    assert "Caution: an error stopped the run early." in result.stdout
    expect_line("Target: 0.001 jobs/s is already reached.", result.stdout)
