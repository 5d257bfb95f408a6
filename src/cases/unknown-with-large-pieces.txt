// The short search for large pieces keeps to --steps.
$ wont-tile --steps 3
board
####################
####################
####################
####################
####################
####################
####################
####################
####################
####################
####################
####################
####################
####################
####################
####################
####################
####################
####################
####################

piece big
##########
##########
##########
##########
##########
##########
##########
##########
##########
##########
=> exit 1
Unknown. Neither a proof nor a tiling was found.

No numbering was found in fractions, or modulo a prime or a power of one up to 32.
No "at most" numbering was found either.
The search stopped after 3 steps. To go on longer, raise --steps.
