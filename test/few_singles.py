#!/usr/bin/env python3
"""With no options, the search doesn't hold up a proof about a few counted pieces."""
from timed import check, rectangle

for count in ["x<=5", "x5"]:
    pieces = [("", rectangle(2, 2)), (count, rectangle(1, 1))]
    check(f"single squares {count}", rectangle(301, 301), pieces, "would total at most 5 × ")
