"""Helpers for the scripts that run the built program, $PROGRAM, on real processes."""
import contextlib
import os
import shlex
import subprocess
import sys
import tempfile
import time

PROGRAM = os.environ["PROGRAM"]
HERE = os.path.dirname(os.path.abspath(__file__))
STAGE = os.path.join(HERE, "..", "example", "stage.py")
FORKING_STAGE = shlex.join([sys.executable, os.path.join(HERE, "forking_stage.py")])


def stage(arguments):
    return shlex.join([sys.executable, STAGE]) + " " + arguments


def crowded_stage(crowd, arguments):
    program = shlex.join([sys.executable, os.path.join(HERE, "crowded_stage.py")])
    return f"{program} {crowd} {shlex.quote(STAGE)} {arguments}"


def ring(a="threads 0", b="threads 0"):
    """Returns two commands that pass one job back and forth, each beside the given idle crowd."""
    return {
        "a": crowded_stage(a, "10 a b --in-flight 1"),
        "b": crowded_stage(b, "7 b a --log jobs"),
    }


def circle(load_ms, api_ms, db_ms, in_flight):
    """Returns three commands that compute on each job and pass it on."""
    return {
        "load": stage(f"{load_ms} a b --in-flight {in_flight}"),
        "api": stage(f"{api_ms} b c"),
        "db": stage(f"{db_ms} c a --log jobs"),
    }


def command_line(options, **commands):
    words = [PROGRAM] + options.split()
    for name, command in commands.items():
        words += ["--run", f"{name}={command}"]
    return words


def whatif(options, exit_code=0, **commands):
    result = subprocess.run(
        command_line(options, **commands), capture_output=True, text=True, timeout=300
    )
    print(result.stderr + result.stdout, flush=True)
    assert result.returncode == exit_code, result.returncode
    return result


def state_of(pid):
    """Returns a process's state, such as "T" if it's paused, or None if it has ended."""
    try:
        with open(f"/proc/{pid}/stat") as file:
            state = file.read().rpartition(")")[2].split()[0]
    except (FileNotFoundError, ProcessLookupError):
        return None
    return None if state == "Z" else state


def pids_in(path):
    if not os.path.exists(path):
        return []
    with open(path) as file:
        return [int(line) for line in file]


def wait_until(condition, what):
    deadline = time.monotonic() + 60
    while not condition():
        assert time.monotonic() < deadline, f"gave up waiting until {what}"
        time.sleep(0.001)


@contextlib.contextmanager
def fresh_folder():
    with tempfile.TemporaryDirectory(dir=".") as folder, contextlib.chdir(folder):
        yield


def rates_in(report):
    """Returns the jobs/s in each row of the chart, by the row's first two columns."""
    rows = [line.split() for line in report.split("\n\n")[0].splitlines()[1:]]
    return {(row[0], row[1]): float(row[3]) for row in rows}
