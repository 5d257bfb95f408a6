// When the pieces leave nothing to spare, a tiling has to use every copy of each.
part proofs/supply

import big { Integer }
import ./placements { Placement, squares_under }
import ./puzzle { Puzzle }
import ./tiling { all_covered, is_tiling }

// Returns a piece's count, of either kind, or 0 if it has none.
pub spec fn count_for(puzzle: Puzzle, piece: Int) -> Int {
  if puzzle.pieces.get(piece)?.supply is some(:exactly(count) | :up_to(count)) { count } else { 0 }
}

spec fn size_of(puzzle: Puzzle, piece: Int) -> Int {
  if puzzle.pieces.get(piece) is some(found) { found.shape.size } else { 0 }
}

// The squares in all the counted copies of the first `pieces` pieces.
spec fn supplied_area(puzzle: Puzzle, pieces: Int) -> Int {
  claim result >= 0

  if pieces <= 0 { return 0 }
  supplied_area(puzzle, pieces - 1) + count_for(puzzle, pieces - 1) * size_of(puzzle, pieces - 1)
}

pub spec fn has_none_to_spare(puzzle: Puzzle) -> Bool {
  (every piece in puzzle.pieces { piece.supply is not :unlimited })
    and supplied_area(puzzle, puzzle.pieces.size) == puzzle.board.size
}

pub proof fn uses_every_copy(puzzle: Puzzle, tiles: [Placement], piece: Int) {
  require has_none_to_spare(puzzle), is_tiling(puzzle, tiles), 0 <= piece < puzzle.pieces.size
  claim tiles.count(tile => tile.piece == piece) == count_for(puzzle, piece)

  tiling_has_board_area(puzzle, tiles)
  area_by_piece(puzzle, tiles, puzzle.pieces.size, piece)
}

// Says whether every piece has a count, and all the copies have as many squares as the board.
pub fn needs_every_copy(puzzle: Puzzle) -> Bool {
  claim result == has_none_to_spare(puzzle)

  var area = Integer.from_int(0)
  for index, piece in puzzle.pieces {
    invariant area.value() == supplied_area(puzzle, index)

    copies = piece.supply.count() else return false
    area = area.add(Integer.from_int(copies).mul_int(piece.shape.size))
  }

  area.to_int() == puzzle.board.size
}
