"""Runs the built program, $PROGRAM, without a terminal."""
import os
import subprocess

PATH = os.environ["PROGRAM"]


def run(*arguments, timeout=60):
    """Waits for it to end. The result has its returncode, and its stdout and stderr as text."""
    command = [PATH, *map(str, arguments)]
    return subprocess.run(command, capture_output=True, text=True, timeout=timeout)


def start(*arguments):
    """Returns at once. The process's stdout and stderr are pipes of text."""
    command = [PATH, *map(str, arguments)]
    return subprocess.Popen(command, stdout=subprocess.PIPE, stderr=subprocess.PIPE, text=True)
