#!/usr/bin/env python3
"""Checks that trouble with one of the two charts doesn't cost the user anything else."""
import os
import signal
import subprocess
from pathlib import Path

from harness import command_line, fresh_folder, stage, whatif

OPTIONS = "--job-log jobs --only chosen -s 50 --warm-up 0s --trial 50ms"
WORKLOAD = {"chosen": stage("2 a a --in-flight 1 --log jobs"), "idle": "exec sleep 600"}

# In `whatif ... | tee notes`, Ctrl-C ends tee too.
with fresh_folder():
    tool = subprocess.Popen(
        command_line(OPTIONS + " --rounds 99 --svg chart.svg", **WORKLOAD),
        stdout=subprocess.PIPE,
        stderr=subprocess.STDOUT,
        text=True,
        preexec_fn=lambda: signal.signal(signal.SIGINT, signal.SIG_DFL),
    )
    next(line for line in tool.stdout if line.startswith("[12/"))
    tool.send_signal(signal.SIGINT)
    tool.stdout.close()
    assert tool.wait(30) == -signal.SIGINT, tool.returncode
    assert os.path.exists("chart.svg")

with fresh_folder(), open("/dev/full", "w") as full:
    result = subprocess.run(command_line(OPTIONS + " --svg chart.svg", **WORKLOAD), stdout=full)
    assert result.returncode == 1 and os.path.exists("chart.svg")

# The picture's folder is removed during the run.
with fresh_folder():
    os.mkdir("out")
    workload = {**WORKLOAD, "idle": "rm -rf out; exec sleep 600"}
    result = whatif(OPTIONS + " --svg out/chart.svg", exit_code=1, **workload)
    assert "predicted gain" in result.stdout

# A picture that has nowhere to go is refused, and one that's never drawn leaves no trace.
with fresh_folder():
    os.mkdir("out")
    Path("old.svg").write_text("<svg/>\n")
    for path in ["nope/x.svg", "out", "old.svg/x.svg"]:
        result = whatif(f"--job-log jobs --svg {path}", exit_code=2, a="touch ran", b="true")
        assert result.stdout == "" and "--svg" in result.stderr
    for path in ["out/gains.svg", "old.svg"]:
        result = whatif(f"--job-log jobs --svg {path}", exit_code=1, a="true", b="true")
        assert result.stdout == "" and "control" in result.stderr
    assert sorted(os.listdir()) == ["old.svg", "out"] and os.listdir("out") == []
    assert Path("old.svg").read_text() == "<svg/>\n"
