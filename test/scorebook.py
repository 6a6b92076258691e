#!/usr/bin/env python3
"""Checks the built program's scorebook with real processes, a real shell and the largest book.

Each function whose name begins with check_ is run in an empty folder of its own.
"""
import os
import pathlib
import subprocess
import time

import terminal
from program import run, start

BOOK = pathlib.Path("club")
HEADING = "Seed tray scorebook\n"
MEGABYTE = 1 << 20


def win_by(player):
    return f"{player},set 1 level 1,alone,left up\n"


# This many wins fit in a book, if each name has five characters.
MOST_WINS = (MEGABYTE - len(HEADING)) // len(win_by("00000"))


def book_of(players):
    return HEADING + "".join(map(win_by, players))


def nearly_full_book():
    """It has the most players that leave room for one more line."""
    return book_of(f"{number:05}" for number in range(MOST_WINS - 1))


def table():
    return run("scores", "--book", BOOK).stdout.splitlines()


def start_entering(player):
    return start("enter", "--book", BOOK, "--player", player, "--level", "1", "left", "up")


def kill_ten_as_they_enter():
    for number in range(10):
        victim = start_entering(f"K{number}")
        time.sleep(0.005 * number)
        victim.kill()
        victim.wait()


def check_forty_children_each_enter_a_win_twice_at_once():
    twins = [[start_entering(f"P{number}") for _ in range(2)] for number in range(40)]
    kill_ten_as_they_enter()
    for pair in twins:
        verdicts = sorted(child.communicate(timeout=60)[0].split(". ")[1] for child in pair)
        assert verdicts == ["New best.\n", "Not a new best.\n"], verdicts

    scores = run("scores", "--book", BOOK)
    assert scores.stderr == "", scores
    for number in range(40):
        assert f"1. P{number}: 3 stars, 1 level\n" in scores.stdout, scores


def check_twenty_are_renamed_while_twenty_more_enter_a_win():
    BOOK.write_text(book_of(f"P{number}" for number in range(40)))
    kill_ten_as_they_enter()  # Whatever they leave behind mustn't get in the way.
    expected = table() + [f"1. Q{number}: 3 stars, 1 level" for number in range(20)]

    children = []
    for number in range(20):
        children.append(start("rename", "--book", BOOK, f"P{number}", f"Right{number}"))
        children.append(start_entering(f"Q{number}"))
        expected = [row.replace(f" P{number}:", f" RIGHT{number}:") for row in expected]
    assert all(child.wait(timeout=60) == 0 for child in children)
    assert sorted(table()) == sorted(expected)


def check_only_one_of_twenty_gets_the_same_name():
    BOOK.write_text(book_of(f"P{number}" for number in range(60)))
    children = [start("rename", "--book", BOOK, f"P{number}", "Same") for number in range(20)]
    assert sorted(child.wait(timeout=60) for child in children) == [0] + [2] * 19
    assert len(table()) == 60


def check_the_command_to_carry_on_opens_a_book_of_any_name():
    names = [b"Ann's $HOME \"club\" `x` *;\\", b"-dash", b"~", b"#a\tb\x1b\n", b"caf\xe9"]
    for name in [*names, "種".encode()]:
        drawn = terminal.run(["play", b"--book=" + name, "--player", "ann"], [("Level 1", "awq")])
        command = drawn.split(b"To carry on: seedtray")[1].replace(b"\r\n", b"\n").decode()
        assert command.replace("\n", "").isprintable(), command

        steps = [("Level 2", "p"), ("3 stars", "q")]
        terminal.run(["-c", '"$PROGRAM"' + command], steps, command="sh")


def check_the_largest_book_takes_its_last_line_and_no_more():
    BOOK.write_text(nearly_full_book())
    terminal.run(["play", "--book", BOOK, "--player", "LAST1"], [("Level 1", "aw"), ("earn", "q")])
    assert start_entering("LAST2").wait(timeout=60) == 2
    rows = table()
    assert len(rows) == MOST_WINS and rows[-1] == "1. LAST1: 3 stars, 1 level", rows[-1]


def check_a_game_tells_of_a_book_that_is_wiped_and_then_moved():
    older = nearly_full_book()
    BOOK.write_text(older)
    steps = [
        ("Level 1", "aw"),
        ("earn", lambda: BOOK.write_text(older), "n"),
        ("Gone from the book: 1 win.", lambda: BOOK.rename("moved"), "asdq"),
    ]
    drawn = terminal.run(["play", "--book", BOOK, "--player", "Ann"], steps, exit_code=2)
    assert b"level 1,alone,left up\r\nseedtray: the wins that are gone" in drawn, drawn
    assert b"level 2,alone,left down right\r\nseedtray: the lines that aren't saved" in drawn, drawn
    assert not BOOK.exists() and pathlib.Path("moved").read_text() == older


def check_every_line_of_the_largest_book_is_renamed_if_the_name_fits():
    BOOK.write_text(book_of(["00000"] * MOST_WINS))
    assert "too full" in run("rename", "--book", BOOK, "00000", "W" * 16).stderr
    renamed = run("rename", "--book", BOOK, "00000", "00001")
    assert renamed.stdout == f"Renamed 00000 to 00001 in {MOST_WINS:,} lines.\n", renamed
    assert BOOK.read_text() == book_of(["00001"] * MOST_WINS)


def check_a_book_that_is_full_of_scribbles_has_no_players():
    BOOK.write_text((HEADING + "x\n" * MEGABYTE)[:MEGABYTE])
    scores = run("scores", "--book", BOOK)
    assert scores.stdout == "No wins yet.\n" and scores.returncode == 0
    assert scores.stderr.count("\n") == (MEGABYTE - len(HEADING)) // 2
    assert run("rename", "--book", BOOK, "x", "y").stdout == "X isn't in the book.\n"


def expect_no_command_can_change_the_book():
    for command in ["play --player Ann", "enter --player Ann --level 1 left up", "rename Ann Ben"]:
        refused = run(*command.split(), "--book", BOOK)
        assert refused.returncode == 2 and f'"{BOOK}"' in refused.stderr, refused


def check_a_byte_over_a_megabyte_is_refused():
    BOOK.write_text(HEADING.ljust(MEGABYTE + 1))
    assert "too large" in run("scores", "--book", BOOK).stderr
    expect_no_command_can_change_the_book()


def check_only_scores_takes_a_pipe():
    """A game would wait on one forever."""
    os.mkfifo(BOOK)
    expect_no_command_can_change_the_book()

    script = 'printf %s "$1" | "$PROGRAM" scores --book /dev/stdin'
    piped = subprocess.run(["sh", "-c", script, "sh", book_of(["ANN"])], capture_output=True)
    assert piped.stdout == b"1. ANN: 3 stars, 1 level\n", piped


top = pathlib.Path.cwd()
for name, check in list(globals().items()):
    if name.startswith("check_"):
        (top / name).mkdir()
        os.chdir(top / name)
        check()
