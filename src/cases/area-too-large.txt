// Exact counts that are too large are shown by counting squares.
$ wont-tile
board
####
####
####

piece O x4
##
##

piece dot
#
=> exit 0
Impossible. Number the squares like this:

  -1 -1 -1 -1
  -1 -1 -1 -1
  -1 -1 -1 -1

Wherever a piece lies, add up the numbers under it:
  O (exactly 4, may be turned and flipped) covers at most -4 in all 6 placements.
  dot (any number, may be turned and flipped) covers at most 0 in all 12 placements.

So the pieces of any tiling would total at most 4 × -4 = -16.
But the board totals -12.
