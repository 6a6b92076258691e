#!/usr/bin/env python3
"""Checks that the built program, $PROGRAM, still gives the answers in answers.txt.

Those came from the first, plain search. Players share a level by its set and number, so a faster
search mustn't change any. To print the answers, pass --print.
"""
import hashlib
import pathlib
import sys

import handmade
from program import run


def answers():
    for number in range(1, 21):
        made = [run("generate", "--level", number, "--set", s) for s in range(1, 11)]
        drawings = "".join(done.stdout for done in made)
        yield f"level {number}: {hashlib.sha256(drawings.encode()).hexdigest()[:16]}"

    for number in range(24):
        pathlib.Path("level.txt").write_text(handmade.level(number))
        for limit in [100_000, 4_000_000]:
            yield f"handmade {number}: {run('solve', 'level.txt', '--limit', limit).stdout.strip()}"


if sys.argv[1:] == ["--print"]:
    print(*answers(), sep="\n")
else:
    recorded = pathlib.Path(__file__).with_name("answers.txt").read_text().splitlines()
    for answer, expected in zip(answers(), recorded, strict=True):
        assert answer == expected, (answer, expected)
