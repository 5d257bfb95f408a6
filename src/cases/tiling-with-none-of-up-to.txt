// A tiling may use none of an "up to" piece.
$ wont-tile
board
######
######

piece bar
###

piece L x<=1 no-flips
##
#.
=> exit 0
Possible. Here is a tiling:

  ┌───────────┬───────────┐
  │ b   b   b │ b   b   b │
  ├───────────┼───────────┤
  │ b   b   b │ b   b   b │
  └───────────┴───────────┘

  bar: 4 copies, marked b
  L: 0 copies
