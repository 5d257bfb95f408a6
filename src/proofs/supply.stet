// Why no copy can be left out: the tiles have the board's area, and so does the whole supply.
part of supply

// The squares in all the counted copies of some pieces.
spec fn area_of(pieces: [Piece]) -> Int {
  pieces.sum(piece => (piece.supply.count() else 0) * piece.shape.size)
}

// The squares in the tiles that are copies of the first `pieces` pieces.
spec fn used_area(puzzle: Puzzle, tiles: [Placement], pieces: Int) -> Int {
  tiles.sum(tile => if tile.piece < pieces { size_of(puzzle, tile.piece) } else { 0 })
}

proof fn tiles_have_their_area(puzzle: Puzzle, tiles: [Placement]) {
  claim all_covered(puzzle, tiles).size == used_area(puzzle, tiles, puzzle.pieces.size)

  if tiles.last() is some(last) {
    rest = tiles[..tiles.size - 1]
    tiles_have_their_area(puzzle, rest)
  }
}

proof fn tiling_has_board_area(puzzle: Puzzle, tiles: [Placement]) {
  require is_tiling(puzzle, tiles)
  claim used_area(puzzle, tiles, puzzle.pieces.size) == puzzle.board.size

  tiles_have_their_area(puzzle, tiles)
  prove every square in puzzle.board { puzzle.board.keys().count_of(square) == 1 }
  prove is_permutation(all_covered(puzzle, tiles), puzzle.board.keys())
}

proof fn one_more_piece(puzzle: Puzzle, tiles: [Placement], piece: Int) {
  claim used_area(puzzle, tiles, piece + 1)
    == used_area(puzzle, tiles, piece)
      + tiles.count(tile => tile.piece == piece) * size_of(puzzle, piece)

  if tiles.size > 0 { one_more_piece(puzzle, tiles[..tiles.size - 1], piece) }
}

// No piece is used beyond its count, so none can make up for a `short` one.
proof fn area_by_piece(puzzle: Puzzle, tiles: [Placement], pieces: Int, short: Int) {
  require is_tiling(puzzle, tiles), 0 <= pieces <= puzzle.pieces.size
  require every piece in puzzle.pieces { piece.supply is not :unlimited }
  claim used_area(puzzle, tiles, pieces) <= supplied_area(puzzle, pieces)
  claim if 0 <= short < pieces
      and tiles.count(tile => tile.piece == short) != count_for(puzzle, short) {
    used_area(puzzle, tiles, pieces) < supplied_area(puzzle, pieces)
  }

  if pieces > 0 {
    area_by_piece(puzzle, tiles, pieces - 1, short)
    one_more_piece(puzzle, tiles, pieces - 1)
  }
}
