// Why a numbering rules out a tiling: add up the board once by squares and once by pieces.
part of numbering

spec fn tile_shares(numbering: Numbering, tiles: [Placement]) -> Int {
  tiles.sum(tile => share(numbering, tile.piece))
}

proof fn allowed_sum(kind: Kind, a: Int, b: Int) {
  require is_allowed(kind, a), is_allowed(kind, b)
  claim is_allowed(kind, a + b)
}

// If each tile keeps to its share, all of them together keep to the sum of their shares.
proof fn tiles_add_up(puzzle: Puzzle, numbering: Numbering, tiles: [Placement]) {
  require every tile in tiles { covers_its_share(puzzle, numbering, tile) }
  claim is_allowed(
    numbering.kind,
    sum_over(numbering, all_covered(puzzle, tiles)) - tile_shares(numbering, tiles),
  )

  if tiles.last() is some(last) {
    rest = tiles[..tiles.size - 1]
    tiles_add_up(puzzle, numbering, rest)

    // The last tile's squares come after the others'.
    prove all_covered(puzzle, tiles) == all_covered(puzzle, rest) + squares_under(puzzle, last)

    // So their sum is added to the others'.
    sum_join(
      all_covered(puzzle, rest),
      squares_under(puzzle, last),
      square => weight(numbering, square),
    )

    // Each part keeps to its shares, so the whole does.
    allowed_sum(
      numbering.kind,
      sum_over(numbering, all_covered(puzzle, rest)) - tile_shares(numbering, rest),
      sum_over(numbering, squares_under(puzzle, last)) - share(numbering, last.piece),
    )
  }
}

// The squares under a tiling are the board's, in another order.
proof fn tiling_covers_total(puzzle: Puzzle, numbering: Numbering, tiles: [Placement]) {
  require is_tiling(puzzle, tiles)
  claim sum_over(numbering, all_covered(puzzle, tiles)) == sum_over(numbering, puzzle.board.keys())

  prove every square in puzzle.board { puzzle.board.keys().count_of(square) == 1 }
  prove is_permutation(all_covered(puzzle, tiles), puzzle.board.keys())

  // The order of a sum doesn't matter.
  permutation_sum(
    all_covered(puzzle, tiles),
    puzzle.board.keys(),
    square => weight(numbering, square),
  )
}

spec fn shares_below(numbering: Numbering, tiles: [Placement], pieces: Int) -> Int {
  tiles.sum(tile => if tile.piece < pieces { share(numbering, tile.piece) } else { 0 })
}

proof fn one_more_piece(numbering: Numbering, tiles: [Placement], piece: Int) {
  claim shares_below(numbering, tiles, piece + 1)
    == shares_below(numbering, tiles, piece)
      + tiles.count(tile => tile.piece == piece) * share(numbering, piece)

  if tiles.size > 0 { one_more_piece(numbering, tiles[..tiles.size - 1], piece) }
}

// The tiles' shares can be added up a piece at a time, since the counts are known. Unused copies
// of an "up to" piece can only lower the sum, and only in an "at most" proof.
proof fn shares_by_piece(puzzle: Puzzle, numbering: Numbering, tiles: [Placement], pieces: Int) {
  require is_proof(puzzle, numbering), is_tiling(puzzle, tiles), 0 <= pieces <= puzzle.pieces.size
  claim shares_below(numbering, tiles, pieces) <= counted_shares(puzzle, numbering, pieces)
  claim numbering.kind is :at_most
    or shares_below(numbering, tiles, pieces) == counted_shares(puzzle, numbering, pieces)

  if pieces > 0 {
    shares_by_piece(puzzle, numbering, tiles, pieces - 1)
    one_more_piece(numbering, tiles, pieces - 1)
    if has_none_to_spare(puzzle) { uses_every_copy(puzzle, tiles, pieces - 1) }
  }
}

// Placements on the same squares cover the same sum, so it's enough to check one of them.
proof fn holds_like_listed(
  puzzle: Puzzle,
  numbering: Numbering,
  listed: [Placement],
  placement: Placement,
) {
  require every other in listed { covers_its_share(puzzle, numbering, other) }
  require any other in listed { lie_alike(puzzle, other, placement) }
  claim covers_its_share(puzzle, numbering, placement)

  if listed.first_where(other => lie_alike(puzzle, other, placement)) is some(other) {
    permutation_sum(
      squares_under(puzzle, other),
      squares_under(puzzle, placement),
      square => weight(numbering, square),
    )
  }
}
