// A proof with counts and a modulus.
$ wont-tile
board
####
piece bar x1 fixed
###
piece box x2 no-flips
##
##
piece domino
##
=> exit 0
Impossible. Number the squares like this:

  1 1 1 1

Wherever a piece lies, add up the numbers under it modulo 2:
  bar (exactly 1, may not be turned or flipped) covers 1 in all 2 placements.
  box (exactly 2, may be turned but not flipped) fits nowhere, so it may as well count as 0.
  domino (any number, may be turned and flipped) covers 0 in all 3 placements.

So the pieces of any tiling would total 1 × 1 = 1 modulo 2.
But the board totals 4, which is 0 modulo 2.
