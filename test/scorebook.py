#!/usr/bin/env python3
"""Checks the built program's scorebook with real processes, a real shell and the largest book."""
import os
import pathlib
import time

import terminal
from program import run, start

HEADING = "Seed tray scorebook\n"
MEGABYTE = 1 << 20


def start_entering(book, player):
    return start("enter", "--book", book, "--player", player, "--level", "1", "left", "up")


# Forty children enter a win at once, each of them twice, and ten more are killed as they do.
twins = [[start_entering("busy", f"P{number}") for _ in range(2)] for number in range(40)]
for number in range(10):
    victim = start_entering("busy", f"K{number}")
    time.sleep(0.005 * number)
    victim.kill()
    victim.wait()
for pair in twins:
    verdicts = sorted(child.communicate(timeout=60)[0].split(". ")[1] for child in pair)
    assert verdicts == ["New best.\n", "Not a new best.\n"], verdicts
scores = run("scores", "--book", "busy")
assert scores.stderr == "", scores
assert all(f"1. P{number}: 3 stars, 1 level\n" in scores.stdout for number in range(40)), scores

# Twenty of them are renamed at once, while twenty more children enter a win.
children = []
for number in range(20):
    children.append(start("rename", "--book", "busy", f"P{number}", f"Right{number}"))
    children.append(start_entering("busy", f"Q{number}"))
assert all(child.wait(timeout=60) == 0 for child in children)
expected = scores.stdout.splitlines() + [f"1. Q{number}: 3 stars, 1 level" for number in range(20)]
for number in range(20):
    expected = [row.replace(f" P{number}:", f" RIGHT{number}:") for row in expected]
assert sorted(run("scores", "--book", "busy").stdout.splitlines()) == sorted(expected)

# Twenty others are all given the same name at once, and only one of them gets it.
children = [start("rename", "--book", "busy", f"Q{number}", "Same") for number in range(20)]
assert sorted(child.wait(timeout=60) for child in children) == [0] + [2] * 19
assert len(run("scores", "--book", "busy").stdout.splitlines()) == len(expected)

# Whatever the book is called, pasting the command opens it again, where level 1 has been won.
for name in [b"Ann's $HOME \"club\" `x` *;\\", b"-dash", b"~", b"#a\tb\x1b\n", b"caf\xe9", "種".encode()]:
    drawn = terminal.run(["play", b"--book=" + name, "--player", "ann"], [("Level 1", "awq")])
    command = drawn.split(b"To carry on: seedtray")[1].replace(b"\r\n", b"\n").decode()
    assert command.replace("\n", "").isprintable(), command
    terminal.run(["-c", '"$PROGRAM"' + command], [("Level 2", "p"), ("3 stars", "q")], command="sh")

# The largest book has the most players that fit, and room for just one more line.
line = "{:05},set 1 level 1,alone,left up\n".format
count = (MEGABYTE - len(HEADING)) // len(line(0)) - 1
pathlib.Path("large").write_text(HEADING + "".join(map(line, range(count))))
terminal.run(["play", "--book", "large", "--player", "LAST1"], [("Level 1", "aw"), ("earn", "q")])
assert start_entering("large", "LAST2").wait(timeout=60) == 2
rows = run("scores", "--book", "large").stdout.splitlines()
assert len(rows) == count + 1 and rows[-1] == "1. LAST1: 3 stars, 1 level", rows[-1]

# A win goes when older text is saved over that book, and the next isn't saved once it's moved.
book, older = pathlib.Path("large"), HEADING + "".join(map(line, range(count)))
book.write_text(older)
steps = [
    ("Level 1", "aw"),
    ("earn", lambda: book.write_text(older), "n"),
    ("Gone from the book: 1 win.", lambda: book.rename("moved"), "asdq"),
]
drawn = terminal.run(["play", "--book", book, "--player", "Ann"], steps, exit_code=2)
assert b"level 1,alone,left up\r\nseedtray: the wins that are gone" in drawn, drawn
assert b"level 2,alone,left down right\r\nseedtray: the lines that aren't saved" in drawn, drawn
assert not book.exists() and pathlib.Path("moved").read_text() == older

# Every line of the largest book can be renamed, but only to a name that fits.
book = pathlib.Path("alike")
book.write_text(HEADING + line(0) * (count + 1))
assert "too full" in run("rename", "--book", book, "00000", "W" * 16).stderr
renamed = run("rename", "--book", book, "00000", "00001")
assert renamed.stdout == f"Renamed 00000 to 00001 in {count + 1:,} lines.\n", renamed
assert book.read_text() == HEADING + line(1) * (count + 1)

pathlib.Path("scribbled").write_text((HEADING + "x\n" * MEGABYTE)[:MEGABYTE])
scores = run("scores", "--book", "scribbled")
assert scores.stdout == "No wins yet.\n" and scores.returncode == 0
assert scores.stderr.count("\n") == (MEGABYTE - len(HEADING)) // 2
assert run("rename", "--book", "scribbled", "x", "y").stdout == "X isn't in the book.\n"

# One byte more is refused, and so is a pipe, which a game would wait on forever.
pathlib.Path("larger").write_text(HEADING.ljust(MEGABYTE + 1))
os.mkfifo("piped")
assert "too large" in run("scores", "--book", "larger").stderr
for book in ["larger", "piped"]:
    for command in ["play --player Ann", "enter --player Ann --level 1 left up", "rename Ann Ben"]:
        refused = run(*command.split(), "--book", book)
        assert refused.returncode == 2 and f'"{book}"' in refused.stderr, refused
