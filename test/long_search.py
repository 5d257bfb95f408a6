#!/usr/bin/env python3
"""With no options, a search whose steps are slow doesn't hold up the answer."""
from timed import check, each, rectangle

squares = each("x1", [rectangle(side, side) for side in range(1, 25)])
check("squares 1 to 24", rectangle(70, 70), squares, "The search stopped after")
