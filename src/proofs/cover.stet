// Why a cover rules out an "at most" numbering: add up the piles once by squares and once by
// pieces. The board's total, times the depth, is then at most the pieces' total, times the depth.
part of cover

spec fn under_piles(puzzle: Puzzle, numbering: Numbering, piles: [Pile]) -> Int {
  piles.sum(
    pile => pile.height.value() * sum_over(numbering, squares_under(puzzle, pile.placement))
  )
}

spec fn limits_below(numbering: Numbering, piles: [Pile], pieces: Int) -> Int {
  piles.sum(pile => if pile.placement.piece < pieces {
    pile.height.value() * share(numbering, pile.placement.piece)
  } else {
    0
  })
}

proof fn piles_keep_to_limits(puzzle: Puzzle, numbering: Numbering, piles: [Pile]) {
  require is_proof(puzzle, numbering), numbering.kind is :at_most
  require every pile in piles {
    is_legal(puzzle, pile.placement) and pile.height.value() >= 0
  }

  claim under_piles(puzzle, numbering, piles) <= limits_below(numbering, piles, puzzle.pieces.size)

  if piles.last() is some(last) {
    piles_keep_to_limits(puzzle, numbering, piles[..piles.size - 1])
  }
}

// Adds up the weights of `squares`, each as often as it's in `under`.
spec fn sum_within(numbering: Numbering, squares: [Square], under: [Square]) -> Int {
  squares.sum(square => under.count_of(square) * weight(numbering, square))
}

proof fn one_more_square(numbering: Numbering, squares: [Square], under: [Square]) {
  require under.size > 0
  claim sum_within(numbering, squares, under)
    == sum_within(numbering, squares, under[..under.size - 1])
      + squares.count_of(under[under.size - 1]) * weight(numbering, under[under.size - 1])

  if squares.size > 0 {
    one_more_square(numbering, squares[..squares.size - 1], under)
  }
}

proof fn sum_by_square(puzzle: Puzzle, numbering: Numbering, under: [Square]) {
  require every square in under { puzzle.board.has(square) }
  claim sum_within(numbering, puzzle.board.keys(), under) == sum_over(numbering, under)

  if under.last() is some(last) {
    sum_by_square(puzzle, numbering, under[..under.size - 1])
    one_more_square(numbering, puzzle.board.keys(), under)
    prove puzzle.board.keys().count_of(last) == 1
  }
}

// Adds up the weights of `squares`, each as often as the piles cover it.
spec fn by_square(puzzle: Puzzle, numbering: Numbering, piles: [Pile], squares: [Square]) -> Int {
  squares.sum(square => depth_at(puzzle, piles, square) * weight(numbering, square))
}

proof fn one_more_pile(puzzle: Puzzle, numbering: Numbering, piles: [Pile], squares: [Square]) {
  require piles.size > 0
  claim by_square(puzzle, numbering, piles, squares)
    == by_square(puzzle, numbering, piles[..piles.size - 1], squares)
      + piles[piles.size - 1].height.value() * sum_within(
        numbering,
        squares,
        squares_under(puzzle, piles[piles.size - 1].placement),
      )

  if squares.size > 0 {
    one_more_pile(puzzle, numbering, piles, squares[..squares.size - 1])
  }
}

proof fn piles_by_square(puzzle: Puzzle, numbering: Numbering, piles: [Pile]) {
  require every pile in piles { is_legal(puzzle, pile.placement) }
  claim under_piles(puzzle, numbering, piles)
    == by_square(puzzle, numbering, piles, puzzle.board.keys())

  if piles.last() is some(last) {
    piles_by_square(puzzle, numbering, piles[..piles.size - 1])
    one_more_pile(puzzle, numbering, piles, puzzle.board.keys())
    sum_by_square(puzzle, numbering, squares_under(puzzle, last.placement))
  }
}

proof fn even_depth(
  puzzle: Puzzle,
  numbering: Numbering,
  piles: [Pile],
  squares: [Square],
  depth: Int,
) {
  require every square in squares { depth_at(puzzle, piles, square) == depth }
  claim by_square(puzzle, numbering, piles, squares) == depth * sum_over(numbering, squares)

  if squares.size > 0 {
    even_depth(puzzle, numbering, piles, squares[..squares.size - 1], depth)
  }
}

proof fn one_more_piece(numbering: Numbering, piles: [Pile], piece: Int) {
  claim limits_below(numbering, piles, piece + 1)
    == limits_below(numbering, piles, piece) + copies_of(piles, piece) * share(numbering, piece)

  if piles.size > 0 { one_more_piece(numbering, piles[..piles.size - 1], piece) }
}

// The limits can be added up a piece at a time, since the counts are known. Unused copies of an
// "up to" piece can only lower the sum.
proof fn limits_by_piece(puzzle: Puzzle, numbering: Numbering, cover: Cover, pieces: Int) {
  require is_proof(puzzle, numbering), is_cover(puzzle, cover), 0 <= pieces <= puzzle.pieces.size
  require numbering.kind is :at_most
  claim limits_below(numbering, cover.piles, pieces)
    <= cover.depth.value() * counted_shares(puzzle, numbering, pieces)

  if pieces > 0 {
    limits_by_piece(puzzle, numbering, cover, pieces - 1)
    one_more_piece(numbering, cover.piles, pieces - 1)
  }
}
