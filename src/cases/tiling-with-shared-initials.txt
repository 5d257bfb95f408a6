// A tiling, with pieces that share an initial.
$ wont-tile
board
###
piece domino
##
piece dot x1
#
=> exit 0
Possible. Here is a tiling:

  ┌───┬───────┐
  │ 2 │ 1   1 │
  └───┴───────┘

  domino: 1 copy, marked 1
  dot: 1 copy, marked 2
