"""Draws levels like those that a club makes by hand, and tilts a drawing seed by seed."""
import random

STEPS = {"left": (0, -2), "right": (0, 2), "up": (-1, 0), "down": (1, 0)}


def seeds_in(picture):
    return [(y, x) for y, row in enumerate(picture) for x, mark in enumerate(row) if mark in "oO"]


def tilt(picture, direction):
    """Slides the seeds on the drawing itself, a seed and a square at a time."""
    dy, dx = STEPS[direction]
    has_moved = True
    while has_moved:
        has_moved = False
        for y, x in seeds_in(picture):
            seed, divider = picture[y][x], picture[y + dy][x + dx]
            can_pass = divider == " " or (divider in ":." and seed == "o")
            if can_pass and picture[y + 2 * dy][x + 2 * dx] == " ":
                picture[y][x], picture[y + 2 * dy][x + 2 * dx] = " ", seed
                has_moved = True


def level(number):
    """An even level has its cups where 60 tilts leave the seeds, and an odd one anywhere."""
    # Only random() gives the same numbers in every version of Python.
    chance = random.Random(number).random
    pick = lambda choices: choices[int(chance() * len(choices))]
    width, height, clutter = pick([6, 7, 8]), pick([6, 7, 8]), 0.10 + 0.15 * chance()
    divider = lambda kinds, gap: pick(kinds) if chance() < clutter else gap
    rows = []
    for _ in range(height):
        rows.append("".join("+" + divider(["---", "..."], "   ") for _ in range(width)) + "+")
        rows.append("|   " + "".join(divider("|:", " ") + "   " for _ in range(width - 1)) + "|")
    rim = "+---" * width + "+"
    rows = [rim, *rows[1:], rim]

    squares = [(2 * y + 1, 4 * x + 2) for y in range(height) for x in range(width)]
    seeds = "oO" + "".join(pick("oO") for _ in range(pick(range(8, 23))))

    def scattered():
        picture = [list(row) for row in rows]
        for (y, x), seed in zip(sorted(squares, key=lambda _: chance()), seeds):
            picture[y][x] = seed
        return picture

    picture = scattered()
    goal = scattered() if number % 2 else [row[:] for row in picture]
    for _ in range(0 if number % 2 else 60):
        tilt(goal, pick(list(STEPS)))
    for y, x in seeds_in(goal):
        picture[y][x - 1], picture[y][x + 1] = "()" if goal[y][x] == "o" else "[]"
    return "".join("".join(row) + "\n" for row in picture)
