// An "up to" piece covers zero in an exact proof.
$ wont-tile
board
.###
####
####
###.

piece domino x<=7
##
=> exit 0
Impossible. Number the squares like this:

      1 -1  1
   1 -1  1 -1
  -1  1 -1  1
   1 -1  1

Wherever a piece lies, add up the numbers under it:
  domino (up to 7, may be turned and flipped) covers 0 in all 20 placements.

So the pieces of any tiling would total 0.
But the board totals 2.
