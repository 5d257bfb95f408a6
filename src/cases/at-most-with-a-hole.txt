// An "at most" proof on a board with a hole.
$ wont-tile
board
#.###
#####
#####
#####
#####

piece L
##
#.
=> exit 0
Impossible. Number the squares like this:

   2     2 -1  2
  -1 -1 -1 -1 -1
   2 -1  2 -1  2
  -1 -1 -1 -1 -1
   2 -1  2 -1  2

Wherever a piece lies, add up the numbers under it:
  L (any number, may be turned and flipped) covers at most 0 in all 58 placements.

So the pieces of any tiling would total at most 0.
But the board totals 3.
