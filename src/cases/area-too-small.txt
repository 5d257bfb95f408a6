// A supply that's too small is shown by counting squares.
$ wont-tile
board
########
########
########
########
########
########
########
########

piece T x<=15
###
.#.
=> exit 0
Impossible. Number the squares like this:

  1 1 1 1 1 1 1 1
  1 1 1 1 1 1 1 1
  1 1 1 1 1 1 1 1
  1 1 1 1 1 1 1 1
  1 1 1 1 1 1 1 1
  1 1 1 1 1 1 1 1
  1 1 1 1 1 1 1 1
  1 1 1 1 1 1 1 1

Wherever a piece lies, add up the numbers under it:
  T (up to 15, may be turned and flipped) covers at most 4 in all 168 placements.

So the pieces of any tiling would total at most 15 × 4 = 60.
But the board totals 64.
