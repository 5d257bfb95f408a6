#!/usr/bin/env python3
"""Whole boxes of pieces get the proofs that rest on their areas, and in good time."""
from timed import check, each, polyominoes, rectangle

dot = rectangle(1, 1)
octominoes = each("x1", polyominoes(8))
check("369 octominoes", rectangle(12, 12), octominoes + [("", dot)], "the board totals -144.")

hexominoes = each("x<=1", polyominoes(6))
check("35 hexominoes", rectangle(14, 15), hexominoes, "the board both have 210 squares.")
