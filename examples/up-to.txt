// Square tetrominoes, and no more than three single squares.
board
#####
#####
#####

piece O
##
##

piece dot x<=3
#
