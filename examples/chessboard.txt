// A chessboard without two opposite corners.
board
.#######
########
########
########
########
########
########
#######.

piece domino
##
