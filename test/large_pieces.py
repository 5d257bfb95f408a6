#!/usr/bin/env python3
"""A few large pieces get their tiling or their proof in good time."""
from timed import check, each, rectangle


def slanted_jigsaw(side):
    def owner(row, column):
        return 2 * (row > column // 3 + side // 4) + (column > row // 4 + 3 * side // 10)

    return [[square for square in rectangle(side, side) if owner(*square) == k] for k in range(4)]


edge, labels = "─" * 119, ("  " + ("│ " + "   ".join("p" * 30) + " ") * 2 + "│\n")
half = (("  " + ("│" + " " * 119) * 2 + "│\n").join([labels] * 30))
quarters = f"  ┌{edge}┬{edge}┐\n{half}  ├{edge}┼{edge}┤\n{half}  └{edge}┴{edge}┘\n"
answer = f"Possible. Here is a tiling:\n\n{quarters}\n  p0: 4 copies, marked p\n"
check("30 by 30", rectangle(60, 60), [("", rectangle(30, 30))], answer)

check("50 by 50", rectangle(100, 100), [("", rectangle(50, 50))], "p0: 4 copies")
check("the review's jigsaw", rectangle(40, 40), each("x1", slanted_jigsaw(40)), "Possible.")
check("20 by 30", rectangle(120, 120), [("", rectangle(20, 30))], "p0: 24 copies")
check("25 by 40", rectangle(100, 90), [("", rectangle(25, 40))], "under it modulo 2:")
