#!/usr/bin/env python3
"""Checks the built program, $PROGRAM, which unlike the tests uses real vector instructions."""
import os
import pathlib
import re
import subprocess

from handmade import seeds_in, tilt

FEWEST_TILTS = [2, 3, 4, 4, 5, 6, 6, 7, 8, 8, 9, 10, 11, 12, 14, 14]


def run(*arguments):
    done = subprocess.run([os.environ["PROGRAM"], *arguments], capture_output=True, text=True)
    return done.returncode, done.stdout


def is_sorted(picture):
    return all(picture[y][x - 1] + picture[y][x] in ("(o", "[O") for y, x in seeds_in(picture))


def wins(drawing, moves):
    picture = [list(row) for row in drawing.splitlines()]
    for direction in moves:
        tilt(picture, direction)
    return is_sorted(picture)


def count_positions(drawing):
    """With no cups a level is hopeless, and the search says how many positions it has."""
    pathlib.Path("bare.txt").write_text(re.sub(r"[][()]", " ", drawing))
    code, answer = run("solve", "bare.txt")
    assert code == 1, (drawing, answer)
    return int(re.search(r"reached: ([\d,]+)", answer)[1].replace(",", ""))


for number, fewest in enumerate(FEWEST_TILTS, start=1):
    for level_set in range(1, 6):
        code, drawing = run("generate", "--level", str(number), "--set", str(level_set))
        assert code == 0
        pathlib.Path("level.txt").write_text(drawing)
        code, answer = run("solve", "level.txt")
        moves = answer.split(":")[1].split()
        assert code == 0 and len(moves) == fewest, (drawing, answer)

        picture = [list(row) for row in drawing.splitlines()]
        for direction in moves:
            assert not is_sorted(picture), (drawing, answer)
            tilt(picture, direction)
        assert is_sorted(picture), (drawing, answer)

        assert count_positions(drawing) <= 200_000, drawing
        with_gaps = drawing.replace(":", " ").replace("...", "   ")
        with_walls = drawing.replace(":", "|").replace("...", "---")
        assert not wins(with_gaps, moves) and not wins(with_walls, moves), (drawing, answer)

# This tray has no cups, and more positions than the usual limit. A separate seed-by-seed program
# counted them.
crowded = str(pathlib.Path(__file__).with_name("crowded.txt"))
code, answer = run("solve", crowded)
assert code == 3 and answer.startswith("Not sure."), answer
code, answer = run("solve", crowded, "--limit", "6000000")
assert code == 1 and "reached: 5,058,760." in answer, answer

# A file that's far too large to be a level is refused without being read into memory.
with open("film.mp4", "wb") as film:
    film.truncate(1 << 26)
for command in ["solve", "challenge", "make"]:
    done = subprocess.run([os.environ["PROGRAM"], command, "film.mp4"], capture_output=True)
    assert done.returncode == 2 and b"too large" in done.stderr, done

# The largest file that's allowed is read, even if it's nearly all non-breaking spaces.
level = "\ufeff+---+---+\n|( )  o |\n+---+---+\n".encode()
padding = "\u00a0".encode() * (((1 << 20) - len(level)) // 2)
pathlib.Path("padded.txt").write_bytes((level + padding).ljust(1 << 20))
assert run("solve", "padded.txt") == (0, "Solved in 1 tilt: left\n")
