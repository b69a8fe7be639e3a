#!/usr/bin/env python3
"""Checks that the pauses follow all of a command's running time, however it's spread.

A job takes 20 ms of CPU time even on a busy machine, so at 50% it should bring 10 ms of pauses.
"""
import re
import shlex
import statistics
import sys

from harness import fresh_folder, stage, whatif

# Four processes take turns.
PROCESSES = " & ".join([
    stage("5 a b --in-flight 1"),
    stage("5 b c"),
    stage("5 c d"),
    stage("5 d a --log jobs"),
    "wait",
])

# Four threads take turns, while the first one only waits.
THREADS = shlex.join([sys.executable, "-c", """
import concurrent.futures, time
def work():
    done_at = time.thread_time() + 0.005
    while time.thread_time() < done_at:
        pass
threads = [concurrent.futures.ThreadPoolExecutor(1) for _ in range(4)]
log = open("jobs", "ab", buffering=0)
while True:
    for thread in threads:
        thread.submit(work).result()
    log.write(b"done\\n")
"""])

for chosen in [PROCESSES, THREADS]:
    with fresh_folder():
        result = whatif(
            "--job-log jobs --only chosen -s 50 --warm-up 300ms --trial 600ms",
            chosen=chosen,
            idle="sleep 600",
        )
    trials = re.findall(r"less time: .*\((\d+) in \d+ ms - (\d+) ms paused\)", result.stderr)
    paused_per_job = statistics.median(int(paused) / int(jobs) for jobs, paused in trials)
    print(f"{paused_per_job:.1f} ms paused for each job")
    assert len(trials) == 3 and 7 < paused_per_job < 13
