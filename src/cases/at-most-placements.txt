// An "at most" proof lists each placement's own sum.
$ wont-tile --placements
board
###

piece domino x2
##

piece dot
#
=> exit 0
Impossible. Number the squares like this:

  -1 -1 -1

Wherever a piece lies, add up the numbers under it:
  domino (exactly 2, may be turned and flipped) covers at most -2 in all 2 placements.
  dot (any number, may be turned and flipped) covers at most 0 in all 3 placements.

So the pieces of any tiling would total at most 2 × -2 = -4.
But the board totals -3.

Every placement, as (row,column) from 1 at the top left:
  domino (1,1) (1,2): -1 + -1 = -2
  domino (1,2) (1,3): -1 + -1 = -2
  dot (1,1): -1 = -1
  dot (1,2): -1 = -1
  dot (1,3): -1 = -1
