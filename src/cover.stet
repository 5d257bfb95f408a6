// Layers of pieces that cover the board evenly, and the check that they rule out every "at most"
// numbering. Divided by its depth, such a cover is a tiling with fractions of pieces.
part proofs/cover

import big { Integer }
import ./numbering {
  Numbering, counted_shares, covers_its_share, is_proof, share, sum_over, weight,
}
import ./placements { Placement, is_legal, squares_under }
import ./puzzle { Puzzle, Square, Supply }

// A pile of copies of one placement.
pub data Pile { placement: Placement, height: Integer }
pub data Cover { piles: List<Pile>, depth: Integer }

pub spec fn depth_at(puzzle: Puzzle, piles: [Pile], square: Square) -> Int {
  piles.sum(pile => pile.height.value() * squares_under(puzzle, pile.placement).count_of(square))
}

pub spec fn copies_of(piles: [Pile], piece: Int) -> Int {
  piles.sum(pile => if pile.placement.piece == piece { pile.height.value() } else { 0 })
}

// Says whether the layers keep to a piece's supply on average.
pub spec fn layers_keep_to(supply: Supply, depth: Int, used: Int) -> Bool {
  match supply {
    :unlimited => true
    :exactly(copies) => used == depth * copies
    :up_to(copies) => used <= depth * copies
  }
}

pub spec fn is_cover(puzzle: Puzzle, cover: Cover) -> Bool {
  depth = cover.depth.value()
  depth > 0
    and (every pile in cover.piles {
      is_legal(puzzle, pile.placement) and pile.height.value() >= 0
    })
    and (every square in puzzle.board { depth_at(puzzle, cover.piles, square) == depth })
    and (every index, piece in puzzle.pieces {
      layers_keep_to(piece.supply, depth, copies_of(cover.piles, index))
    })
}

pub proof fn rules_out_at_most(puzzle: Puzzle, cover: Cover, numbering: Numbering) {
  require is_cover(puzzle, cover), numbering.kind is :at_most
  claim not is_proof(puzzle, numbering)

  if is_proof(puzzle, numbering) {
    piles_keep_to_limits(puzzle, numbering, cover.piles)
    piles_by_square(puzzle, numbering, cover.piles)
    even_depth(puzzle, numbering, cover.piles, puzzle.board.keys(), cover.depth.value())
    limits_by_piece(puzzle, numbering, cover, puzzle.pieces.size)
  }
}

pub fn Cover.check(self, puzzle: Puzzle) -> Bool {
  claim result == is_cover(puzzle, self)

  @depth.sign() > 0
    and @piles.all(pile => pile.placement.fits(puzzle) and pile.height.sign() >= 0)
    and puzzle.board.all(square => @height_over(puzzle, square).compare(@depth) == 0)
    and @counts_match(puzzle)
}

fn Cover.height_over(self, puzzle: Puzzle, square: Square) -> Integer {
  require every pile in @piles { pile.placement.piece < puzzle.pieces.size }
  claim result.value() == depth_at(puzzle, @piles, square)

  var total = Integer.from_int(0)
  for at, pile in @piles {
    invariant total.value() == depth_at(puzzle, @piles[..at], square)

    total =
      total.add(pile.height.mul_int(pile.placement.squares(puzzle).count(each => each == square)))
  }

  total
}

fn Cover.copies(self, piece: Int) -> Integer {
  claim result.value() == copies_of(@piles, piece)

  var total = Integer.from_int(0)
  for pile in @piles {
    if pile.placement.piece == piece { total = total.add(pile.height) }
  }

  total
}

fn Cover.counts_match(self, puzzle: Puzzle) -> Bool {
  claim result == every index, piece in puzzle.pieces {
    layers_keep_to(piece.supply, @depth.value(), copies_of(@piles, index))
  }

  for index, piece in puzzle.pieces {
    is_kept = match piece.supply {
      :unlimited => true
      :exactly(copies) => @copies(index).compare(@depth.mul_int(copies)) == 0
      :up_to(copies) => @copies(index).compare(@depth.mul_int(copies)) <= 0
    }

    if not is_kept { return false }
  }

  true
}
