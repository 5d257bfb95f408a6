#!/usr/bin/env python3
"""The search stops at its default limits on steps and work, or else just where --steps says."""
from harness import check, each
from shapes import DOMINO, DOT, T, rectangle

board, dominoes = rectangle(200, 200), [("", DOMINO)]
check("just enough steps", board, dominoes, "p0: 20,000 copies", ["--steps", "20000"])
check("a step too few", board, dominoes, "stopped after 19,999 steps", ["--steps", "19999"])

# T tetrominoes can't tile this, but no numbering says so. The steps are quick, so they run out.
ending = 'No "at most" numbering was found either.\nThe search stopped after 1,000,000 steps.'
check("the default steps", rectangle(22, 24), [("", T)], ending)

# README.md gives these as easy tilings that the search misses.
missed = "The search stopped after"
check("T on 24 by 24", rectangle(24, 24), [("", T)], missed)
check("two single squares", rectangle(14, 14)[1:-1], dominoes + [("x2", DOT)], missed)
board = [(row, column) for row, column in rectangle(20, 20) if (3 * row + column) % 11 != 0]
check("scattered holes", board, dominoes, missed)

# These steps are slow, so the work runs out first. The first check confirms the step at which it
# does, so the second always asks for more than the default work would allow.
default_steps = 32_841
board, squares = rectangle(70, 70), each("x1", [rectangle(side, side) for side in range(1, 25)])
check("the default work", board, squares, f"The search stopped after {default_steps:,} steps.")

steps = default_steps + default_steps // 10
ending = f"The search stopped after {steps:,} steps."
check("--steps outlasts the default work", board, squares, ending, ["--steps", str(steps)])
