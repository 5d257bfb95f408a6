// A proof that needs only the exact counts doesn't say that every copy is needed.
$ wont-tile
board
#####
#####
#####
#####

piece I x<=1
####

piece O x<=1
##
##

piece T x1
###
.#.

piece S x<=1
.##
##.

piece L x<=1
###
#..
=> exit 0
Impossible. Number the squares like this:

  0 1 0 1 0
  1 0 1 0 1
  0 1 0 1 0
  1 0 1 0 1

Wherever a piece lies, add up the numbers under it modulo 2:
  I (up to 1, may be turned and flipped) covers 0 in all 13 placements.
  O (up to 1, may be turned and flipped) covers 0 in all 12 placements.
  T (exactly 1, may be turned and flipped) covers 1 in all 34 placements.
  S (up to 1, may be turned and flipped) covers 0 in all 34 placements.
  L (up to 1, may be turned and flipped) covers 0 in all 68 placements.

So the pieces of any tiling would total 1 × 1 = 1 modulo 2.
But the board totals 10, which is 0 modulo 2.
