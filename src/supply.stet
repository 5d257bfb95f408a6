// Compares the pieces' area with the board's. When they leave nothing to spare, a tiling has to use
// every copy of each.
part proofs/supply

import big { Integer }
import ./placements { Placement, squares_under }
import ./puzzle { Piece, Puzzle }
import ./tiling { all_covered, is_tiling }

// Returns a piece's count, of either kind, or 0 if it has none.
pub spec fn count_for(puzzle: Puzzle, piece: Int) -> Int {
  if puzzle.pieces.get(piece)?.supply is some(:exactly(count) | :up_to(count)) { count } else { 0 }
}

spec fn size_of(puzzle: Puzzle, piece: Int) -> Int {
  if puzzle.pieces.get(piece) is some(found) { found.shape.size } else { 0 }
}

// The squares in all the counted copies of the first `pieces` pieces.
spec fn supplied_area(puzzle: Puzzle, pieces: Int) -> Int {
  claim result >= 0

  if pieces <= 0 { return 0 }
  supplied_area(puzzle, pieces - 1) + count_for(puzzle, pieces - 1) * size_of(puzzle, pieces - 1)
}

pub spec fn has_none_to_spare(puzzle: Puzzle) -> Bool {
  (every piece in puzzle.pieces { piece.supply is not :unlimited })
    and supplied_area(puzzle, puzzle.pieces.size) == puzzle.board.size
}

pub proof fn uses_every_copy(puzzle: Puzzle, tiles: [Placement], piece: Int) {
  require has_none_to_spare(puzzle), is_tiling(puzzle, tiles), 0 <= piece < puzzle.pieces.size
  claim tiles.count(tile => tile.piece == piece) == count_for(puzzle, piece)

  tiling_has_board_area(puzzle, tiles)
  area_by_piece(puzzle, tiles, puzzle.pieces.size, piece)
}

// Returns the board's area less that of all the counted copies of these pieces. A count may be as
// large as an Int, so this is where areas are multiplied, and in numbers that can't overflow.
fn area_left(puzzle: Puzzle, pieces: [Piece]) -> Integer {
  claim result.value() == puzzle.board.size - area_of(pieces)

  var left = Integer.from_int(puzzle.board.size)
  for piece in pieces {
    copies = piece.supply.count() else continue
    left = left.sub(Integer.from_int(copies).mul_int(piece.shape.size))
  }

  left
}

fn are_all_counted(pieces: [Piece]) -> Bool { pieces.all(piece => piece.supply is not :unlimited) }

// Says whether every piece has a count, and all the copies have as many squares as the board.
pub fn needs_every_copy(puzzle: Puzzle) -> Bool {
  claim result == has_none_to_spare(puzzle)

  are_all_counted(puzzle.pieces) and area_left(puzzle, puzzle.pieces).is_zero()
}

// Says whether all the copies of these pieces have fewer squares than the board.
pub fn falls_short(puzzle: Puzzle, pieces: [Piece]) -> Bool {
  are_all_counted(pieces) and area_left(puzzle, pieces).sign() > 0
}

// Returns the squares that the exactly counted pieces leave for the others, or none if they alone
// are larger than the board.
pub fn spare_area(puzzle: Puzzle) -> Size? {
  required = puzzle.pieces.filter(piece => piece.supply is :exactly(_))
  Size.of(try area_left(puzzle, required).to_int())
}
