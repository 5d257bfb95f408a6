// The twelve pentominoes, on a chessboard with a hole in the middle.
board
########
########
########
###..###
###..###
########
########
########

piece F x1
.##
##.
.#.

piece I x1
#####

piece L x1
####
#...

piece N x1
##..
.###

piece P x1
###
##.

piece T x1
###
.#.
.#.

piece U x1
#.#
###

piece V x1
#..
#..
###

piece W x1
#..
##.
.##

piece X x1
.#.
###
.#.

piece Y x1
####
.#..

piece Z x1
##.
.#.
.##
