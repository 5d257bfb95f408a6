#!/usr/bin/env python3
"""Boards far larger than anyone would draw by hand get each kind of answer in good time."""
from harness import check
from shapes import DOMINO, DOT, O, S, T, rectangle

dominoes = [("", DOMINO)]

# Exact and modular proofs.
check("no opposite corners", rectangle(300, 300)[1:-1], dominoes, "But the board totals 2.")
check("T on 102 by 102", rectangle(102, 102), [("", T)], "which is 4 modulo 8.")

# Tilings.
check("dominoes on 200 by 200", rectangle(200, 200), dominoes, "p0: 20,000 copies")
check("dominoes on 1,000 by 1,000", rectangle(1000, 1000), dominoes, "p0: 500,000 copies")
check("just enough dominoes", rectangle(300, 300), [("x<=45000", DOMINO)], "p0: 45,000 copies")

# "At most" proofs.
for side in [20, 300]:
    check(f"S on {side} by {side}", rectangle(side, side), [("", S)], "would total at most 0.")

pieces = [("x45001", DOMINO), ("", DOT)]
check("a domino too many", rectangle(300, 300), pieces, "would total at most 45001 × -2 = -90002.")
pieces = [("x<=44999", DOMINO)]
check("a domino too few", rectangle(300, 300), pieces, "would total at most 44999 × 2 = 89998.")
limit = "p1 (up to 200, may be turned and flipped) covers at most"
check("a single square too few", rectangle(101, 101), [("", O), ("x<=200", DOT)], limit)

# The estimate for a long strip settles too slowly, so this uses all of the hunt's work.
gave_up = 'The hunt for an "at most" numbering gave up, as the board is large.'
check("a long strip", rectangle(1, 100_000), dominoes, gave_up, ["--steps", "0"])
