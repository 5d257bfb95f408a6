// An "up to" piece's placements are listed with their sums.
$ wont-tile --placements
board
#####
#####

piece bar
###

piece dot x<=1
#
=> exit 0
Impossible. Number the squares like this:

   1  1 -2  1  1
   1  1 -2  1  1

Wherever a piece lies, add up the numbers under it:
  bar (any number, may be turned and flipped) covers at most 0 in all 6 placements.
  dot (up to 1, may be turned and flipped) covers at most 1 in all 10 placements.

So the pieces of any tiling would total at most 1 × 1 = 1.
But the board totals 4.

Every placement, as (row,column) from 1 at the top left:
  bar (1,1) (1,2) (1,3): 1 + 1 + -2 = 0
  bar (1,2) (1,3) (1,4): 1 + -2 + 1 = 0
  bar (1,3) (1,4) (1,5): -2 + 1 + 1 = 0
  bar (2,1) (2,2) (2,3): 1 + 1 + -2 = 0
  bar (2,2) (2,3) (2,4): 1 + -2 + 1 = 0
  bar (2,3) (2,4) (2,5): -2 + 1 + 1 = 0
  dot (1,1): 1 = 1
  dot (1,2): 1 = 1
  dot (1,3): -2 = -2
  dot (1,4): 1 = 1
  dot (1,5): 1 = 1
  dot (2,1): 1 = 1
  dot (2,2): 1 = 1
  dot (2,3): -2 = -2
  dot (2,4): 1 = 1
  dot (2,5): 1 = 1
