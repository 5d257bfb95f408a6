// Every copy may be needed with both kinds of count.
$ wont-tile
board
###.#.#
#######
#######
#######
#######
#######

piece I x2
####

piece O x<=2
##
##

piece T x<=2
###
.#.

piece S x<=2
.##
##.

piece L x<=2
###
#..
=> exit 0
Impossible. Number the squares like this:

  0 1 0   0   0
  1 0 1 0 1 0 1
  0 1 0 1 0 1 0
  1 0 1 0 1 0 1
  0 1 0 1 0 1 0
  1 0 1 0 1 0 1

Wherever a piece lies, add up the numbers under it modulo 2:
  I (exactly 2, may be turned and flipped) covers 0 in all 39 placements.
  O (up to 2, may be turned and flipped) covers 0 in all 26 placements.
  T (up to 2, may be turned and flipped) covers 1 in all 88 placements.
  S (up to 2, may be turned and flipped) covers 0 in all 87 placements.
  L (up to 2, may be turned and flipped) covers 0 in all 173 placements.

Every copy is needed, since the pieces and the board both have 40 squares.
So the pieces of any tiling would total 2 × 1 = 2, which is 0 modulo 2.
But the board totals 19, which is 1 modulo 2.
