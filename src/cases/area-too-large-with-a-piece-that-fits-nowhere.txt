// Counted pieces that are larger than the board get an "at most" proof.
$ wont-tile
board
##
##

piece peg x5
#

piece dot
#

piece bar
###
=> exit 0
Impossible. Number the squares like this:

  -1 -1
  -1 -1

Wherever a piece lies, add up the numbers under it:
  peg (exactly 5, may be turned and flipped) covers at most -1 in all 4 placements.
  dot (any number, may be turned and flipped) covers at most 0 in all 4 placements.
  bar (any number, may be turned and flipped) fits nowhere, so it may as well count as 0.

So the pieces of any tiling would total at most 5 × -1 = -5.
But the board totals -4.
