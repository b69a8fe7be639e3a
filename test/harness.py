"""Helpers for the scripts that run the built program, $PROGRAM, on real processes."""
import os
import shlex
import subprocess
import sys

PROGRAM = os.environ["PROGRAM"]
STAGE = os.path.join(os.path.dirname(os.path.abspath(__file__)), "..", "example", "stage.py")


def stage(arguments):
    return shlex.join([sys.executable, STAGE]) + " " + arguments


def command_line(options, **commands):
    words = [PROGRAM] + options.split()
    for name, command in commands.items():
        words += ["--run", f"{name}={command}"]
    return words


def whatif(options, exit_code=0, **commands):
    result = subprocess.run(
        command_line(options, **commands), capture_output=True, text=True, timeout=300
    )
    print(result.stderr + result.stdout, flush=True)
    assert result.returncode == exit_code, result.returncode
    return result


def state_of(pid):
    """Returns a process's state, such as "T" if it's paused, or None if it has ended."""
    try:
        with open(f"/proc/{pid}/stat") as file:
            state = file.read().rpartition(")")[2].split()[0]
    except (FileNotFoundError, ProcessLookupError):
        return None
    return None if state == "Z" else state


def pids_in(path):
    if not os.path.exists(path):
        return []
    with open(path) as file:
        return [int(line) for line in file]
