// An "up to" piece has its limit, and its term in the working.
$ wont-tile
board
#####
#####
#####

piece O
##
##

piece dot x<=3
#
=> exit 0
Impossible. Number the squares like this:

   1  1  1  1  1
   0 -2  0 -2  0
   1  1  1  1  1

Wherever a piece lies, add up the numbers under it:
  O (any number, may be turned and flipped) covers at most 0 in all 8 placements.
  dot (up to 3, may be turned and flipped) covers at most 1 in all 15 placements.

So the pieces of any tiling would total at most 3 × 1 = 3.
But the board totals 6.
