#!/usr/bin/env python3
"""Where counting squares is the proof, a large box of pieces doesn't hold it up."""
from timed import check, each, polyominoes, rectangle

dot = rectangle(1, 1)
octominoes = each("x1", polyominoes(8))
check("369 octominoes", rectangle(12, 12), octominoes + [("", dot)], "the board totals -144.")
