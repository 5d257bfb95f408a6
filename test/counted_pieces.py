#!/usr/bin/env python3
"""Puzzles with many counted pieces, or with few copies of one, get their proofs in good time."""
from harness import check, each
from shapes import DOT, O, polyominoes, rectangle

# Whole boxes of pieces get the proofs that rest on their areas.
octominoes = each("x1", polyominoes(8))
check("369 octominoes", rectangle(12, 12), octominoes + [("", DOT)], "the board totals -144.")

hexominoes = each("x<=1", polyominoes(6))
check("35 hexominoes", rectangle(14, 15), hexominoes, "the board both have 210 squares.")

# Laying a piece's last copy is a slow step on a large board, and the search comes before the hunt.
for count in ["x<=5", "x5"]:
    pieces = [("", O), (count, DOT)]
    check(f"single squares {count}", rectangle(301, 301), pieces, "would total at most 5 × ")
