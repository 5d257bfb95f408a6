// A ring of ten squares.
board
####
#..#
####

piece L x2
###
#..

piece domino
##
