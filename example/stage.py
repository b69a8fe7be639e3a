"""One stage of a toy service, for trying whatif out.

    stage.py MILLISECONDS INBOX OUTBOX [--in-flight N] [--log FILE]

Takes a job from the named pipe INBOX, computes for that long, and passes the job to the named pipe
OUTBOX. Stages are joined in a ring, so a new job enters whenever one is completed.
"""
import argparse
import os
import time

parser = argparse.ArgumentParser()
parser.add_argument("milliseconds", type=float)
parser.add_argument("inbox")
parser.add_argument("outbox")
parser.add_argument("--in-flight", type=int, default=0, help="how many jobs this stage begins with")
parser.add_argument("--log", help="a file that gets a line for each job")
args = parser.parse_args()


def open_pipe(path):
    try:
        os.mkfifo(path)
    except FileExistsError:
        pass
    return os.open(path, os.O_RDWR)


inbox, outbox = open_pipe(args.inbox), open_pipe(args.outbox)
log = open(args.log, "ab", buffering=0) if args.log else None
os.write(inbox, b"j" * args.in_flight)

while True:
    job = os.read(inbox, 1)
    done_at = time.thread_time() + args.milliseconds / 1000
    while time.thread_time() < done_at:
        pass
    if log:
        log.write(b"done\n")
    os.write(outbox, job)
