"""Runs example/stage.py beside a crowd that does nothing, as a database's idle workers do.

    crowded_stage.py threads|children|sessions COUNT STAGE ARGUMENTS...
"""
import os
import runpy
import signal
import sys
import threading

kind, count, *sys.argv = sys.argv[1:]
for _ in range(int(count)):
    if kind == "threads":
        threading.Thread(target=threading.Event().wait, daemon=True).start()
    elif os.fork() == 0:
        if kind == "sessions":
            os.setsid()
        signal.pause()

runpy.run_path(sys.argv[0], run_name="__main__")
