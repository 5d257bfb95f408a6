// A piece that may not be flipped doesn't fit its mirror image.
$ wont-tile
board
##.
.##

piece S no-flips
.##
##.
=> exit 0
Impossible. Number the squares like this:

  1 0
    0 0

Wherever a piece lies, add up the numbers under it:
  S (any number, may be turned but not flipped) fits nowhere, so it may as well count as 0.

So the pieces of any tiling would total 0.
But the board totals 1.
