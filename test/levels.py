#!/usr/bin/env python3
"""Checks the built program, $PROGRAM, which unlike the tests uses real vector instructions."""
import os
import pathlib
import subprocess

STEPS = {"left": (0, -2), "right": (0, 2), "up": (-1, 0), "down": (1, 0)}
FEWEST_TILTS = [2, 3, 4, 4, 5, 6, 6, 7, 8, 8, 9, 10, 11, 12, 14, 14]


def run(*arguments):
    done = subprocess.run([os.environ["PROGRAM"], *arguments], capture_output=True, text=True)
    return done.returncode, done.stdout


def seeds_in(picture):
    return [(y, x) for y, row in enumerate(picture) for x, mark in enumerate(row) if mark in "oO"]


def tilt(picture, direction):
    """Slides the seeds on the drawing itself, a seed and a square at a time."""
    dy, dx = STEPS[direction]
    has_moved = True
    while has_moved:
        has_moved = False
        for y, x in seeds_in(picture):
            seed, divider = picture[y][x], picture[y + dy][x + dx]
            can_pass = divider == " " or (divider in ":." and seed == "o")
            if can_pass and picture[y + 2 * dy][x + 2 * dx] == " ":
                picture[y][x], picture[y + 2 * dy][x + 2 * dx] = " ", seed
                has_moved = True


def is_sorted(picture):
    return all(picture[y][x - 1] + picture[y][x] in ("(o", "[O") for y, x in seeds_in(picture))


for number, fewest in enumerate(FEWEST_TILTS, start=1):
    for level_set in range(1, 6):
        code, drawing = run("generate", "--level", str(number), "--set", str(level_set))
        assert code == 0
        pathlib.Path("level.txt").write_text(drawing)
        code, answer = run("solve", "level.txt")
        moves = answer.split(":")[1].split()
        assert code == 0 and len(moves) == fewest, (drawing, answer)

        picture = [list(row) for row in drawing.splitlines()]
        for direction in moves:
            assert not is_sorted(picture), (drawing, answer)
            tilt(picture, direction)
        assert is_sorted(picture), (drawing, answer)

# This tray has no cups, and more positions than the usual limit. A separate seed-by-seed program
# counted them.
crowded = str(pathlib.Path(__file__).with_name("crowded.txt"))
code, answer = run("solve", crowded)
assert code == 3 and answer.startswith("Not sure."), answer
code, answer = run("solve", crowded, "--limit", "6000000")
assert code == 1 and "reached: 5,058,760." in answer, answer
