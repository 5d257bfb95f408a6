// Where a piece may lie on the board.
part proofs/placements

import ./puzzle { Moves, Puzzle, Shape, Square }

pub type QuarterTurns = Int where 0 <= it <= 3

// A piece is first flipped from left to right, if at all, and then turned clockwise.
pub data Pose { is_flipped: Bool = false, quarter_turns: QuarterTurns = 0 }

// `piece` is a position in the puzzle's list, and `anchor` is where its first square lands.
pub data Placement { piece: Size, pose: Pose, anchor: Square }

// The four spec functions below define a legal placement, for all of the program's claims.

pub spec fn turned(square: Square, times: Int) -> Square {
  if times <= 0 { return square }
  (row, column) = turned(square, times - 1)
  (column, -row)
}

pub spec fn covered(shape: [Square], pose: Pose, anchor: Square) -> [Square] {
  first = shape.first() else return []
  shape.map(square => {
    (down, across) = (square.0 - first.0, square.1 - first.1)
    step = turned((down, if pose.is_flipped { -across } else { across }), pose.quarter_turns)
    (anchor.0 + step.0, anchor.1 + step.1)
  })
}

pub spec fn squares_under(puzzle: Puzzle, placement: Placement) -> [Square] {
  piece = puzzle.pieces.get(placement.piece) else return []
  covered(piece.shape, placement.pose, placement.anchor)
}

pub spec fn is_legal(puzzle: Puzzle, placement: Placement) -> Bool {
  piece = puzzle.pieces.get(placement.piece) else return false
  if placement.pose.is_flipped and piece.moves != :turns_and_flips { return false }
  if placement.pose.quarter_turns != 0 and piece.moves == :fixed { return false }
  every square in squares_under(puzzle, placement) { puzzle.board.has(square) }
}

fn allows(moves: Moves, pose: Pose) -> Bool {
  match moves {
    :turns_and_flips => true
    :turns => not pose.is_flipped
    :fixed => not pose.is_flipped and pose.quarter_turns == 0
  }
}

// Returns where `square` lands when the piece's `first` square is put on `anchor`.
fn landing(square: Square, first: Square, pose: Pose, anchor: Square) -> Square {
  down = square.0 - first.0
  across = if pose.is_flipped { first.1 - square.1 } else { square.1 - first.1 }
  match pose.quarter_turns {
    0 => (anchor.0 + down, anchor.1 + across)
    1 => (anchor.0 + across, anchor.1 - down)
    2 => (anchor.0 - down, anchor.1 - across)
    else => (anchor.0 - across, anchor.1 + down)
  }
}

fn place(shape: Shape, pose: Pose, anchor: Square) -> List<Square> {
  claim result == covered(shape, pose, anchor)

  shape.map(square => landing(square, shape[0], pose, anchor))
}

pub fn Placement.squares(self, puzzle: Puzzle) -> List<Square> {
  require @piece < puzzle.pieces.size
  claim result == squares_under(puzzle, self)

  place(puzzle.pieces[@piece].shape, @pose, @anchor)
}

// Returns where the squares under a legal placement come in the board's reading order.
pub fn Placement.positions(self, puzzle: Puzzle) -> List<Size> {
  @squares(puzzle)
    .map(square => Size(puzzle.board.position(square) else panic("it's on the board")))
}

pub fn Placement.fits(self, puzzle: Puzzle) -> Bool {
  claim result == is_legal(puzzle, self)

  piece = puzzle.pieces.get(@piece) else return false
  allows(piece.moves, @pose)
    and piece.shape.all(square => puzzle.board.has(landing(square, piece.shape[0], @pose, @anchor)))
}

fn every_pose() -> List<Pose> {
  claim every pose: Pose { result.count_of(pose) == 1 }

  List.filled_by(8, index => Pose { is_flipped: index >= 4, quarter_turns: index % 4 })
}

fn legal_in_pose(puzzle: Puzzle, piece: Size, pose: Pose) -> List<Placement> {
  claim every p: Placement {
    result.has(p) == (is_legal(puzzle, p) and p.piece == piece and p.pose == pose)
  }

  claim every p: Placement { result.count_of(p) <= 1 }

  // The first square lands on the anchor, so only the board's squares can be anchors.
  prove every p: Placement {
    if is_legal(puzzle, p) { puzzle.board.has(p.anchor) }
  }

  puzzle.board.keys().map(anchor => Placement { piece, pose, anchor }).filter(p => p.fits(puzzle))
}

// Lists every legal placement in the poses that `kept` has for its piece.
fn legal_in_poses(puzzle: Puzzle, kept: [List<Pose>]) -> List<Placement> {
  require kept.size == puzzle.pieces.size
  claim every p: Placement {
    result.has(p) == (is_legal(puzzle, p) and kept[p.piece].has(p.pose))
  }

  claim every placement: Placement { result.count_of(placement) <= 1 }

  var found = List<Placement>()
  poses = every_pose()
  for piece in 0..puzzle.pieces.size {
    for at, pose in poses {
      invariant every p: Placement {
        found.has(p)
          == (is_legal(puzzle, p)
            and kept[p.piece].has(p.pose)
            and (p.piece < piece or p.piece == piece and poses[..at].has(p.pose)))
      }

      invariant every p: Placement { found.count_of(p) <= 1 }

      if kept[piece].has(pose) { found.append(legal_in_pose(puzzle, piece, pose)) }
    }
  }

  found
}

// Returns a piece's squares in reading order, slid so that the first of them is at (0, 0).
fn look(shape: Shape, pose: Pose) -> List<Square> {
  claim in_reading_order(result) and is_permutation(result, at_origin(shape, pose))

  (top, left) = place(shape, pose, (0, 0)).min() else panic("a shape has a square")
  place(shape, pose, (-top, -left)).sorted()
}

// Returns the poses that give a piece each of its looks once.
fn distinct_poses(shape: Shape, moves: Moves) -> List<Pose> {
  claim every pose in result { allows(moves, pose) }
  claim every pose: Pose {
    if allows(moves, pose) {
      any kept in result { look_alike(shape, kept, pose) }
    }
  }

  claim every a in result {
    every b in result {
      if look_alike(shape, a, b) { a == b }
    }
  }

  var looks = List<List<Square>>(), poses = List<Pose>()
  all_poses = every_pose()
  for at, pose in all_poses {
    invariant looks.size == poses.size
    invariant every i in 0..poses.size { is_permutation(looks[i], at_origin(shape, poses[i])) }
    invariant every kept in looks { in_reading_order(kept) }

    invariant every done in all_poses[..at] {
      if allows(moves, done) {
        any kept in poses { look_alike(shape, kept, done) }
      }
    }

    squares = look(shape, pose)
    if allows(moves, pose) and not looks.has(squares) {
      // Lists of the same squares are equal once they're sorted, so this look really is new.
      prove every i in 0..poses.size { not look_alike(shape, poses[i], pose) }

      looks.push(squares)
      poses.push(pose)
    }
  }

  poses
}

// Says whether two placements put the same piece on the same squares.
pub spec fn lie_alike(puzzle: Puzzle, a: Placement, b: Placement) -> Bool {
  a.piece == b.piece and is_permutation(squares_under(puzzle, a), squares_under(puzzle, b))
}

// Lists the legal placements, with just one for each set of squares that a piece can cover.
pub fn distinct(puzzle: Puzzle) -> List<Placement> {
  // Each is legal, and none is missing.
  claim every listed in result { is_legal(puzzle, listed) }
  claim every placement: Placement {
    if is_legal(puzzle, placement) {
      any listed in result { lie_alike(puzzle, listed, placement) }
    }
  }

  // None is there twice.
  claim every a in result {
    every b in result {
      if lie_alike(puzzle, a, b) { a == b }
    }
  }

  claim every listed in result { result.count_of(listed) == 1 }

  poses = puzzle.pieces.map(piece => distinct_poses(piece.shape, piece.moves))
  listed = legal_in_poses(puzzle, poses)
  prove every placement: Placement {
    if is_legal(puzzle, placement) {
      any other in listed { lie_alike(puzzle, other, placement) }
    }
  } by {
    has_stand_in(puzzle, placement, poses[placement.piece], listed)
  }

  prove every a in listed {
    every b in listed {
      if lie_alike(puzzle, a, b) { a == b }
    }
  } by {
    same_look_and_spot(puzzle.pieces[a.piece].shape, a, b)
  }

  listed
}
