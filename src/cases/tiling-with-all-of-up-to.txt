// A tiling may use all of an "up to" piece.
$ wont-tile
board
#####
##...

piece O
##
##

piece bar fixed x<=1
###
=> exit 0
Possible. Here is a tiling:

  ┌───────┬───────────┐
  │ O   O │ b   b   b │
  │       ├───────────┘
  │ O   O │
  └───────┘

  O: 1 copy
  bar: 1 copy, marked b
