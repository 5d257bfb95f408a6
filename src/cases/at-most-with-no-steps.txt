// An "at most" proof needs no steps.
$ wont-tile --steps 0
board
#####
#####
#####
#####
#####

piece Y
####
.#..
=> exit 0
Impossible. Number the squares like this:

  11 -4 -4 -4 11
  -4  1  1  1 -4
  -4  1  1  1 -4
  -4  1  1  1 -4
  11 -4 -4 -4 11

Wherever a piece lies, add up the numbers under it:
  Y (any number, may be turned and flipped) covers at most 0 in all 64 placements.

So the pieces of any tiling would total at most 0.
But the board totals 5.
