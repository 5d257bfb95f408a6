// One of each tetromino has the right area for this board.
board
#####
#####
#####
#####

piece I x1
####

piece O x1
##
##

piece T x1
###
.#.

piece S x1
.##
##.

piece L x1
###
#..
