// With a copy to spare, a proof can't rely on "up to" counts.
$ wont-tile
board
#####
#####
#####
#####

piece I x<=1
####

piece O x<=1
##
##

piece T x<=1
###
.#.

piece S x<=1
.##
##.

piece L x<=1
###
#..

piece dot x<=1
#
=> exit 1
Unknown. Neither a proof nor a tiling was found.

No numbering was found in fractions, or modulo a prime or a power of one up to 32.
No "at most" numbering was found either.
The search ran out of things to try, but that's no reason that readers can check.
