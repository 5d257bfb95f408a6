// No L covers two corners, and there are four corners but only three Ls.
board
###
###
###

piece L
##
#.
