// An "up to" count may leave the answer unknown.
$ wont-tile
board
#####
#####
#####

piece U x<=3
#.#
###
=> exit 1
Unknown. Neither a proof nor a tiling was found.

No numbering was found in fractions, or modulo a prime or a power of one up to 32.
No "at most" numbering was found either.
The search ran out of things to try, but that's no reason that readers can check.
