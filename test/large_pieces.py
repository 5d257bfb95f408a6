#!/usr/bin/env python3
"""A few large pieces are answered in good time, whether or not they tile the board.

It takes a seed, to draw other random puzzles.
"""
import random
import sys

from harness import check, each
from shapes import jigsaw, rectangle


def slanted_jigsaw(side):
    def owner(row, column):
        return 2 * (row > column // 3 + side // 4) + (column > row // 4 + 3 * side // 10)

    return [[square for square in rectangle(side, side) if owner(*square) == k] for k in range(4)]


# Chosen puzzles.
edge, labels = "─" * 119, ("  " + ("│ " + "   ".join("p" * 30) + " ") * 2 + "│\n")
half = (("  " + ("│" + " " * 119) * 2 + "│\n").join([labels] * 30))
quarters = f"  ┌{edge}┬{edge}┐\n{half}  ├{edge}┼{edge}┤\n{half}  └{edge}┴{edge}┘\n"
answer = f"Possible. Here is a tiling:\n\n{quarters}\n  p0: 4 copies, marked p\n"
check("30 by 30", rectangle(60, 60), [("", rectangle(30, 30))], answer)

check("50 by 50", rectangle(100, 100), [("", rectangle(50, 50))], "p0: 4 copies")
check("a slanted jigsaw", rectangle(40, 40), each("x1", slanted_jigsaw(40)), "Possible.")
check("20 by 30", rectangle(120, 120), [("", rectangle(20, 30))], "p0: 24 copies")
check("25 by 40", rectangle(100, 90), [("", rectangle(25, 40))], "under it modulo 2:")

# Random puzzles of the same kinds.
rng = random.Random(int(sys.argv[1]) if sys.argv[1:] else 0)

for count, options in [(3, "x1"), (4, "x<=1"), (5, "x1 no-flips"), (4, "fixed")]:
    side = rng.randint(40, 70)
    pieces = each(options, jigsaw(rng, side, count))
    check(f"a jigsaw of {count} on {side} by {side}", rectangle(side, side), pieces, "Possible.")

for options in ["x1", "x<=1 fixed"]:
    # One piece has a square moved to its far side. Any answer will do, and a wrong one would stop
    # the program.
    first, *others = jigsaw(rng, 40, 4)
    first.remove(min(first))
    first.append((max(first)[0] + 1, max(first)[1]))
    check(f"a spoiled jigsaw, {options}", rectangle(40, 40), each(options, [first, *others]), "")

for _ in range(2):
    rows, columns = rng.randint(15, 30), rng.randint(30, 45)
    pieces = [("", rectangle(rows, columns))]
    board = rectangle(4 * rows, 3 * columns)
    check(f"{rows} by {columns}, in rows", board, pieces, "Possible.")

    # The area is right, but neither side of the board is a multiple of the piece's longer side.
    rows, half = rng.choice([15, 21]), rng.choice([13, 19])
    board = rectangle(5 * half, 4 * rows)
    check(f"{rows} by {2 * half}, askew", board, [("", rectangle(rows, 2 * half))], "Impossible.")
