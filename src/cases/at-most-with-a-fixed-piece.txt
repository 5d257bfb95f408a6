// A counted piece's limit is for the moves that it's allowed.
$ wont-tile
board
####
##.#
##.#

piece domino
##

piece upright x4 fixed
#
#
=> exit 0
Impossible. Number the squares like this:

   0  0  0  0
  -1 -1    -1
   0  0     0

Wherever a piece lies, add up the numbers under it:
  domino (any number, may be turned and flipped) covers at most 0 in all 11 placements.
  upright (exactly 4, may not be turned or flipped) covers at most -1 in all 6 placements.

So the pieces of any tiling would total at most 4 × -1 = -4.
But the board totals -3.
