#!/usr/bin/env python3
"""Checks that README.md's example runs as shown with the built program, $PROGRAM."""
import os
import pathlib
import subprocess

import program

readme = pathlib.Path(__file__).resolve().parent.parent / "README.md"
section = readme.read_text().split("\n## An example\n")[1].split("\n## ")[0]
example = "".join(line[4:] for line in section.splitlines(True) if line.startswith("    "))
steps = [step.split("\n", 1) for step in example.split("$ ")[1:]]
assert steps

os.mkdir("commands")
os.mkdir("empty")
os.symlink(os.path.abspath(program.PATH), "commands/seedtray")
os.environ["PATH"] = os.path.abspath("commands") + os.pathsep + os.environ["PATH"]
for command, shown in steps:
    done = subprocess.run(command, shell=True, cwd="empty", capture_output=True, text=True)
    assert (done.returncode, done.stdout, done.stderr) == (0, shown, ""), done
