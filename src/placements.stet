// Where a piece may lie on the board.
import ./puzzle { Moves, Puzzle, Shape, Square }

pub type QuarterTurns = Int where 0 <= it <= 3

// A piece is first flipped from left to right, if at all, and then turned clockwise.
pub data Pose { is_flipped: Bool = false, quarter_turns: QuarterTurns = 0 }

// `piece` is a position in the puzzle's list, and `anchor` is where its first square lands.
pub data Placement { piece: Size, pose: Pose, anchor: Square }

// The four spec functions below define a legal placement, for all of the program's claims.

pub spec fn turned(square: Square, times: Int) -> Square {
  if times <= 0 { return square }
  (row, column) = turned(square, times - 1)
  (column, -row)
}

pub spec fn covered(shape: [Square], pose: Pose, anchor: Square) -> [Square] {
  first = shape.first() else return []
  shape.map(square => {
    (down, across) = (square.0 - first.0, square.1 - first.1)
    step = turned((down, if pose.is_flipped { -across } else { across }), pose.quarter_turns)
    (anchor.0 + step.0, anchor.1 + step.1)
  })
}

pub spec fn squares_under(puzzle: Puzzle, placement: Placement) -> [Square] {
  piece = puzzle.pieces.get(placement.piece) else return []
  covered(piece.shape, placement.pose, placement.anchor)
}

pub spec fn is_legal(puzzle: Puzzle, placement: Placement) -> Bool {
  piece = puzzle.pieces.get(placement.piece) else return false
  if placement.pose.is_flipped and piece.moves != :turns_and_flips { return false }
  if placement.pose.quarter_turns != 0 and piece.moves == :fixed { return false }
  every square in squares_under(puzzle, placement) { puzzle.board.has(square) }
}

fn allows(moves: Moves, pose: Pose) -> Bool {
  match moves {
    :turns_and_flips => true
    :turns => not pose.is_flipped
    :fixed => not pose.is_flipped and pose.quarter_turns == 0
  }
}

// Returns where `square` lands when the piece's `first` square is put on `anchor`.
fn landing(square: Square, first: Square, pose: Pose, anchor: Square) -> Square {
  down = square.0 - first.0
  across = if pose.is_flipped { first.1 - square.1 } else { square.1 - first.1 }
  match pose.quarter_turns {
    0 => (anchor.0 + down, anchor.1 + across)
    1 => (anchor.0 + across, anchor.1 - down)
    2 => (anchor.0 - down, anchor.1 - across)
    else => (anchor.0 - across, anchor.1 + down)
  }
}

fn place(shape: Shape, pose: Pose, anchor: Square) -> List<Square> {
  claim result == covered(shape, pose, anchor)

  shape.map(square => landing(square, shape[0], pose, anchor))
}

pub fn Placement.squares(self, puzzle: Puzzle) -> List<Square> {
  require @piece < puzzle.pieces.size
  claim result == squares_under(puzzle, self)

  place(puzzle.pieces[@piece].shape, @pose, @anchor)
}

// Returns where the squares under a legal placement come in the board's reading order.
pub fn Placement.positions(self, puzzle: Puzzle) -> List<Size> {
  @squares(puzzle)
    .map(square => Size(puzzle.board.position(square) else panic("it's on the board")))
}

pub fn Placement.fits(self, puzzle: Puzzle) -> Bool {
  claim result == is_legal(puzzle, self)

  piece = puzzle.pieces.get(@piece) else return false
  allows(piece.moves, @pose)
    and piece.shape.all(square => puzzle.board.has(landing(square, piece.shape[0], @pose, @anchor)))
}

fn every_pose() -> List<Pose> {
  claim every pose: Pose { result.has(pose) }

  List.filled_by(8, index => Pose { is_flipped: index >= 4, quarter_turns: index % 4 })
}

fn legal_in_pose(puzzle: Puzzle, piece: Size, pose: Pose) -> List<Placement> {
  claim every p: Placement {
    result.has(p) == (is_legal(puzzle, p) and p.piece == piece and p.pose == pose)
  }

  // The first square lands on the anchor, so only the board's squares can be anchors.
  prove every p: Placement {
    if is_legal(puzzle, p) { puzzle.board.has(p.anchor) }
  }

  puzzle.board.keys().map(anchor => Placement { piece, pose, anchor }).filter(p => p.fits(puzzle))
}

// Lists every legal placement. A symmetrical piece covers the same squares in several of them.
pub fn all_legal(puzzle: Puzzle) -> List<Placement> {
  claim every placement: Placement { result.has(placement) == is_legal(puzzle, placement) }

  var found = List<Placement>()
  poses = every_pose()
  for piece in 0..puzzle.pieces.size {
    for at, pose in poses {
      invariant every p: Placement {
        found.has(p)
          == (is_legal(puzzle, p)
            and (p.piece < piece or p.piece == piece and poses[..at].has(p.pose)))
      }

      found.append(legal_in_pose(puzzle, piece, pose))
    }
  }

  found
}

// Returns the poses that give a piece each of its looks once.
fn distinct_poses(shape: Shape, moves: Moves) -> List<Pose> {
  var looks = Set<List<Square>>()
  var poses = List<Pose>()
  for pose in every_pose() {
    squares = place(shape, pose, (0, 0)).sorted()
    (top, left) = squares[0]
    look = squares.map(((row, column)) => (row - top, column - left))
    if allows(moves, pose) and looks.add(look) { poses.push(pose) }
  }

  poses
}

// Lists the legal placements, with just one for each set of squares that a piece can cover.
pub fn distinct(puzzle: Puzzle) -> List<Placement> {
  poses = puzzle.pieces.map(piece => distinct_poses(piece.shape, piece.moves))
  all_legal(puzzle).filter(placement => poses[placement.piece].has(placement.pose))
}
