#!/usr/bin/env python3
"""Makes a level in the built program, $PROGRAM, on a pseudo-terminal, and then wins it."""
import os
import pathlib

import program
import terminal

terminal.run(["make", "mine.txt"], [("Editing", "---[[3d\x1b[C4\x1b[C1\x1b[D2q")])
with open("mine.txt") as file:
    assert file.read() == "+---+---+---+\n|( ):[O]  o |\n+---+---+---+\n"
terminal.run(["challenge", "mine.txt"], [("hopeless", "q")])

terminal.run(["make", "mine.txt"], [("Editing", "\x1b[C1\x1b[C2q")])
terminal.run(["challenge", "mine.txt"], [("Challenge", "\x1b[D"), ("Nobody", "q")])

# Whichever control key takes the maker back to the shell, the file has their last change.
script = '"$PROGRAM" make paused.txt; cp paused.txt sent.txt; kill -KILL %1; true'
for control_key in map(chr, range(32)):
    pathlib.Path("paused.txt").write_text("+---+\n|   |\n+---+\n")
    # Most of them do nothing, and then q quits.
    terminal.run(["-mc", script], [("Editing", f"1{control_key}q")], command="sh")
    assert pathlib.Path("sent.txt").read_text() == "+---+\n| o |\n+---+\n", control_key.encode()

# The editor keeps looking at its file, so it would hang on a pipe.
os.mkfifo("pipe")
refused = program.run("make", "pipe", timeout=30)
assert refused.returncode == 2 and '"pipe"' in refused.stderr, refused
