#!/usr/bin/env python3
"""Checks the built program, $PROGRAM, which unlike the tests uses real vector instructions."""
import pathlib
import re

from handmade import seeds_in, tilt
from program import run

FEWEST_TILTS = [2, 3, 4, 4, 5, 6, 6, 7, 8, 8, 9, 10, 11, 12, 14, 14]


def is_sorted(picture):
    return all(picture[y][x - 1] + picture[y][x] in ("(o", "[O") for y, x in seeds_in(picture))


def wins(drawing, moves):
    picture = [list(row) for row in drawing.splitlines()]
    for direction in moves:
        tilt(picture, direction)
    return is_sorted(picture)


def count_positions(drawing):
    """With no cups a level is hopeless, and the search says how many positions it has."""
    pathlib.Path("bare.txt").write_text(re.sub(r"[][()]", " ", drawing))
    solved = run("solve", "bare.txt")
    assert solved.returncode == 1, (drawing, solved)
    return int(re.search(r"reached: ([\d,]+)", solved.stdout)[1].replace(",", ""))


for number, fewest in enumerate(FEWEST_TILTS, start=1):
    for level_set in range(1, 6):
        made = run("generate", "--level", number, "--set", level_set)
        assert made.returncode == 0
        drawing = made.stdout
        pathlib.Path("level.txt").write_text(drawing)
        solved = run("solve", "level.txt")
        moves = solved.stdout.split(":")[1].split()
        assert solved.returncode == 0 and len(moves) == fewest, (drawing, solved)

        picture = [list(row) for row in drawing.splitlines()]
        for direction in moves:
            assert not is_sorted(picture), (drawing, moves)
            tilt(picture, direction)
        assert is_sorted(picture), (drawing, moves)

        assert count_positions(drawing) <= 200_000, drawing
        with_gaps = drawing.replace(":", " ").replace("...", "   ")
        with_walls = drawing.replace(":", "|").replace("...", "---")
        assert not wins(with_gaps, moves) and not wins(with_walls, moves), (drawing, moves)

# This tray has no cups, and more positions than the usual limit. A separate seed-by-seed program
# counted them.
crowded = pathlib.Path(__file__).with_name("crowded.txt")
solved = run("solve", crowded)
assert solved.returncode == 3 and solved.stdout.startswith("Not sure."), solved
solved = run("solve", crowded, "--limit", "6000000")
assert solved.returncode == 1 and "reached: 5,058,760." in solved.stdout, solved

# A file that's far too large to be a level is refused without being read into memory.
with open("film.mp4", "wb") as film:
    film.truncate(1 << 26)
for command in ["solve", "challenge", "make"]:
    refused = run(command, "film.mp4")
    assert refused.returncode == 2 and "too large" in refused.stderr, refused

# The largest file that's allowed is read, even if it's nearly all non-breaking spaces.
level = "\ufeff+---+---+\n|( )  o |\n+---+---+\n".encode()
padding = "\u00a0".encode() * (((1 << 20) - len(level)) // 2)
pathlib.Path("padded.txt").write_bytes((level + padding).ljust(1 << 20))
solved = run("solve", "padded.txt")
assert (solved.returncode, solved.stdout) == (0, "Solved in 1 tilt: left\n"), solved
