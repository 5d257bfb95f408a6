# Why It Won't Tile

`wont-tile` proves that a board can't be covered by given pieces, by numbering its squares.
