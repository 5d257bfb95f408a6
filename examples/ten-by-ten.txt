// No prime settles this one, but 8 does.
board
##########
##########
##########
##########
##########
##########
##########
##########
##########
##########

piece T
###
.#.
