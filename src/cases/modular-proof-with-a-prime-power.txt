// A proof may need a power of a prime.
$ wont-tile
board
######
######
######
######
######
######

piece T
###
.#.
=> exit 0
Impossible. Number the squares like this:

  1 5 1 5 1 5
  5 1 5 1 5 1
  1 5 1 5 1 5
  5 1 5 1 5 1
  1 5 1 5 1 5
  5 1 5 1 5 1

Wherever a piece lies, add up the numbers under it modulo 8:
  T (any number, may be turned and flipped) covers 0 in all 80 placements.

So the pieces of any tiling would total 0 modulo 8.
But the board totals 108, which is 4 modulo 8.
