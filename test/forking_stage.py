"""The first stage of the ring, as a server that sets SA_NOCLDWAIT and forks for each 10 ms job."""
import contextlib
import ctypes
import os
import signal
import subprocess
import time

SA_NOCLDWAIT = 2


class Action(ctypes.Structure):
    _fields_ = [
        ("handler", ctypes.c_void_p),
        ("mask", ctypes.c_char * 128),
        ("flags", ctypes.c_int),
        ("restorer", ctypes.c_void_p),
    ]


# It does wait for a child while it starts.
subprocess.run("true")
assert ctypes.CDLL(None).sigaction(signal.SIGCHLD, ctypes.byref(Action(flags=SA_NOCLDWAIT)), None) == 0

for name in "ab":
    with contextlib.suppress(FileExistsError):
        os.mkfifo(name)
inbox, outbox = os.open("a", os.O_RDWR), os.open("b", os.O_RDWR)
os.write(inbox, b"j")

while True:
    job = os.read(inbox, 1)
    if os.fork() == 0:
        while time.thread_time() < 0.01:
            pass
        os.write(outbox, job)
        os._exit(0)
