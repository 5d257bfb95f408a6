#!/usr/bin/env python3
"""Whatever makes its steps slow, the default search leaves the answer in good time.

This tries random puzzles, where test/search_limits.py has chosen ones. It takes too long for
`stet test`, so run it as `PROGRAM=./wont-tile slow/random_search_limits.py [SEED]`.
"""
import pathlib
import random
import sys

sys.path.append(str(pathlib.Path(__file__).parent.parent / "test"))
from harness import check, each
from shapes import jigsaw, polyominoes, rectangle

rng = random.Random(int(sys.argv[1]) if sys.argv[1:] else 0)


def check_ends(title, board, pieces):
    # Any answer will do, and a wrong one would stop the program.
    check(title, board, pieces, "")


for _ in range(2):
    side, count = rng.randint(20, 36), rng.randint(24, 40)
    pieces = each(rng.choice(["x1", "x<=1"]), jigsaw(rng, side, count))
    check_ends(f"a jigsaw of {count} on {side} by {side}", rectangle(side, side), pieces)

    box = rng.sample(polyominoes(8), 8 * rng.randint(10, 20))
    check_ends(f"{len(box)} octominoes", rectangle(32, len(box) // 4), each("x1", box))

    sizes = [(rng.randint(2, 24), rng.randint(2, 24)) for _ in range(24)]
    rows, rest = divmod(sum(height * width for height, width in sizes), 60)
    board = rectangle(rows, 60) + [(rows, column) for column in range(rest)]
    check_ends("24 rectangles", board, each("x1", [rectangle(*size) for size in sizes]))

    size = rng.randint(2, 4)
    side = size * rng.randint(50, 120) + 1
    few = [(rng.choice(["x", "x<="]) + str(rng.randint(2, 9)), rectangle(1, n)) for n in (1, 2)]
    pieces = [("", rectangle(size, size))] + few
    check_ends(f"a few small pieces on {side} by {side}", rectangle(side, side), pieces)
