#!/usr/bin/env python3
"""Times a club's levels for a term, and checks that the programs agree: load.py PROGRAM..."""
import pathlib
import subprocess
import sys
import tempfile
import time

tests = pathlib.Path(__file__).resolve().parent.parent / "test"
sys.path.append(str(tests))
import handmade


def time_part(name, commands):
    """The programs take turns, so that a busy machine slows them all alike."""
    seconds = dict.fromkeys(sys.argv[1:], 0.0)
    for arguments in commands:
        answers = set()
        for program in seconds:
            start = time.perf_counter()
            done = subprocess.run([program, *arguments], stdout=subprocess.PIPE, close_fds=False)
            seconds[program] += time.perf_counter() - start
            answers.add((done.returncode, done.stdout))
        assert len(answers) == 1, (arguments, answers)
    print(f"{name:10}", *(f"{total:8.3f} s" for total in seconds.values()))


with tempfile.TemporaryDirectory() as folder:
    files = [pathlib.Path(folder, f"{number}.txt") for number in range(40)]
    for number, file in enumerate(files):
        file.write_text(handmade.level(number))
    picks = [(str(level), str(level_set)) for level in range(1, 21) for level_set in range(1, 31)]
    time_part("generate", [["generate", "--level", level, "--set", s] for level, s in picks])
    time_part("solve", [["solve", file] for file in files])
    time_part("crowded", [["solve", tests / "crowded.txt", "--limit", "6000000"]])
