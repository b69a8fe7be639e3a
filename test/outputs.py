#!/usr/bin/env python3
"""Checks that trouble with one of the two charts doesn't cost the user anything else."""
import os
import signal
import subprocess

from harness import command_line, fresh_folder, stage, whatif

OPTIONS = "--job-log jobs --only chosen -s 50 --warm-up 0s --trial 50ms"
WORKLOAD = {"chosen": stage("2 a a --in-flight 1 --log jobs"), "idle": "exec sleep 600"}

# In `whatif ... | tee notes`, Ctrl-C ends tee too.
with fresh_folder():
    tool = subprocess.Popen(
        command_line(OPTIONS + " --rounds 99 --svg chart.svg", **WORKLOAD),
        stdout=subprocess.PIPE,
        stderr=subprocess.STDOUT,
        text=True,
        preexec_fn=lambda: signal.signal(signal.SIGINT, signal.SIG_DFL),
    )
    next(line for line in tool.stdout if line.startswith("[12/"))
    tool.send_signal(signal.SIGINT)
    tool.stdout.close()
    assert tool.wait(30) == -signal.SIGINT, tool.returncode
    assert os.path.exists("chart.svg")

with fresh_folder(), open("/dev/full", "w") as full:
    result = subprocess.run(command_line(OPTIONS + " --svg chart.svg", **WORKLOAD), stdout=full)
    assert result.returncode == 1 and os.path.exists("chart.svg")

with fresh_folder():
    result = whatif(OPTIONS + " --svg missing/chart.svg", exit_code=1, **WORKLOAD)
    assert "predicted gain" in result.stdout
