// The copies of a piece in separate parts are numbered.
$ wont-tile -
board
####

piece A
#.#
=> exit 0
Possible. Here is a tiling:

  ┌─────┬─────┬─────┬─────┐
  │ A/1 │ A/2 │ A/1 │ A/2 │
  └─────┴─────┴─────┴─────┘

  A: 2 copies, with the copy's number on each part
