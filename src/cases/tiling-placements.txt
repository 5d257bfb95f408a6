// A tiling's placements are listed without sums.
$ wont-tile --placements
board
#####
##...

piece box x1
##
##

piece bar x1
###
=> exit 0
Possible. Here is a tiling:

  ┌───────┬───────────┐
  │ 1   1 │ 2   2   2 │
  │       ├───────────┘
  │ 1   1 │
  └───────┘

  box: 1 copy, marked 1
  bar: 1 copy, marked 2

Every placement, as (row,column) from 1 at the top left:
  box (1,1) (1,2) (2,1) (2,2)
  bar (1,1) (1,2) (1,3)
  bar (1,2) (1,3) (1,4)
  bar (1,3) (1,4) (1,5)
