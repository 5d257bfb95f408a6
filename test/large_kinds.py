#!/usr/bin/env python3
"""Large pieces of any shape are answered in good time, whether or not they tile the board.

It takes a seed, to draw other puzzles.
"""
import random
import sys

from timed import check, each, jigsaw, rectangle

rng = random.Random(int(sys.argv[1]) if sys.argv[1:] else 0)

for count, options in [(3, "x1"), (4, "x<=1"), (5, "x1 no-flips"), (4, "fixed")]:
    side = rng.randint(40, 70)
    pieces = each(options, jigsaw(rng, side, count))
    check(f"a jigsaw of {count} on {side} by {side}", rectangle(side, side), pieces, "Possible.")

for options in ["x1", "x<=1 fixed"]:
    # One piece has a square moved to its far side. Any answer will do, and a wrong one would stop
    # the program.
    first, *others = jigsaw(rng, 40, 4)
    first.remove(min(first))
    first.append((max(first)[0] + 1, max(first)[1]))
    check(f"a spoiled jigsaw, {options}", rectangle(40, 40), each(options, [first, *others]), "")

for _ in range(2):
    rows, columns = rng.randint(15, 30), rng.randint(30, 45)
    pieces = [("", rectangle(rows, columns))]
    board = rectangle(4 * rows, 3 * columns)
    check(f"{rows} by {columns}, in rows", board, pieces, "Possible.")

    # The area is right, but neither side of the board is a multiple of the piece's longer side.
    rows, half = rng.choice([15, 21]), rng.choice([13, 19])
    board = rectangle(5 * half, 4 * rows)
    check(f"{rows} by {2 * half}, askew", board, [("", rectangle(rows, 2 * half))], "Impossible.")
