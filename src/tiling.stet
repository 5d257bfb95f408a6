// What counts as a tiling, and the check that each one passes before it's printed.
import ./placements { Placement, is_legal, squares_under }
import ./puzzle { Puzzle, Square, Supply }

// Lists a square once for each piece that lies on it.
pub spec fn all_covered(puzzle: Puzzle, tiles: [Placement]) -> [Square] {
  tiles.flat_map(tile => squares_under(puzzle, tile))
}

pub spec fn keeps_to(supply: Supply, used: Int) -> Bool {
  match supply {
    :unlimited => true
    :exactly(copies) => used == copies
    :up_to(copies) => used <= copies
  }
}

pub spec fn is_tiling(puzzle: Puzzle, tiles: [Placement]) -> Bool {
  (every tile in tiles { is_legal(puzzle, tile) })
    and (every square in puzzle.board { all_covered(puzzle, tiles).count_of(square) == 1 })
    and (every index, piece in puzzle.pieces {
      keeps_to(piece.supply, tiles.count(tile => tile.piece == index))
    })
}

// A tiling never uses more copies of a piece than there are, whichever kind of count it has. No
// proof needs this. It's here to fail if `keeps_to` or `is_tiling` is ever weakened.
pub proof fn never_exceeds_a_count(puzzle: Puzzle, tiles: [Placement]) {
  require is_tiling(puzzle, tiles)
  claim every index, piece in puzzle.pieces {
    if piece.supply is :exactly(copies) | :up_to(copies) {
      tiles.count(tile => tile.piece == index) <= copies
    }
  }
}

pub fn check(puzzle: Puzzle, tiles: [Placement]) -> Bool {
  claim result == is_tiling(puzzle, tiles)

  tiles.all(tile => tile.fits(puzzle))
    and covers_once(puzzle, tiles)
    and counts_match(puzzle, tiles)
}

fn covers_once(puzzle: Puzzle, tiles: [Placement]) -> Bool {
  proved require every tile in tiles { tile.piece < puzzle.pieces.size }
  claim result == every square in puzzle.board { all_covered(puzzle, tiles).count_of(square) == 1 }

  var layers = Map<Square, Int>()
  squares = tiles.flat_map(tile => tile.squares(puzzle))
  for at, square in squares {
    invariant every other: Square { (layers.get(other) else 0) == squares[..at].count_of(other) }

    layers.increment(square)
  }

  puzzle.board.all(square => layers.get(square) == 1)
}

fn counts_match(puzzle: Puzzle, tiles: [Placement]) -> Bool {
  claim result == every index, piece in puzzle.pieces {
    keeps_to(piece.supply, tiles.count(tile => tile.piece == index))
  }

  for index, piece in puzzle.pieces {
    is_kept = match piece.supply {
      :unlimited => true
      :exactly(copies) => tiles.count(tile => tile.piece == index) == copies
      :up_to(copies) => tiles.count(tile => tile.piece == index) <= copies
    }

    if not is_kept { return false }
  }

  true
}
