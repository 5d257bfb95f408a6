// An "at most" proof is found on more than 150 squares.
$ wont-tile
board
#############
#############
#############
#############
#############
#############
#############
#############
#############
#############
#############
#############
#############

piece O
##
##

piece dot x<=24
#
=> exit 0
Impossible. Number the squares like this:

   1  1  1  1  1  1  1  1  1  1  1  1  1
   1 -3  1 -3  1 -3  1 -3  1 -3  1 -3  1
   1  1  1  1  1  1  1  1  1  1  1  1  1
   1 -3  1 -3  1 -3  1 -3  1 -3  1 -3  1
   1  1  1  1  1  1  1  1  1  1  1  1  1
   1 -3  1 -3  1 -3  1 -3  1 -3  1 -3  1
   1  1  1  1  1  1  1  1  1  1  1  1  1
   1 -3  1 -3  1 -3  1 -3  1 -3  1 -3  1
   1  1  1  1  1  1  1  1  1  1  1  1  1
   1 -3  1 -3  1 -3  1 -3  1 -3  1 -3  1
   1  1  1  1  1  1  1  1  1  1  1  1  1
   1 -3  1 -3  1 -3  1 -3  1 -3  1 -3  1
   1  1  1  1  1  1  1  1  1  1  1  1  1

Wherever a piece lies, add up the numbers under it:
  O (any number, may be turned and flipped) covers at most 0 in all 144 placements.
  dot (up to 24, may be turned and flipped) covers at most 1 in all 169 placements.

So the pieces of any tiling would total at most 24 × 1 = 24.
But the board totals 25.
