// A proof in whole numbers.
$ wont-tile
board
###
.#.
piece domino
##
=> exit 0
Impossible. Number the squares like this:

   1 -1  1
      1

Wherever a piece lies, add up the numbers under it:
  domino (any number, may be turned and flipped) covers 0 in all 3 placements.

So the pieces of any tiling would total 0.
But the board totals 2.
