// Why one pose for each look is enough: poses that look alike cover the same squares, once they're
// slid so that their corners meet.
part of placements

spec fn in_reading_order(squares: [Square]) -> Bool { squares.sorted((a, b) => a < b) }

// The first of some squares in reading order.
spec fn earliest(squares: [Square]) -> Square {
  claim squares.size == 0 or squares.has(result)
  claim every square in squares { result <= square }

  last = squares.last() else return (0, 0)
  before = earliest(squares[..squares.size - 1])
  if squares.size == 1 or last < before { last } else { before }
}

// The first of a posed piece's squares in reading order, when its anchor is (0, 0).
spec fn corner(shape: [Square], pose: Pose) -> Square { earliest(covered(shape, pose, (0, 0))) }

// The squares under a piece whose corner is at (0, 0).
spec fn at_origin(shape: [Square], pose: Pose) -> [Square] {
  (top, left) = corner(shape, pose)
  covered(shape, pose, (-top, -left))
}

spec fn look_alike(shape: [Square], a: Pose, b: Pose) -> Bool {
  is_permutation(at_origin(shape, a), at_origin(shape, b))
}

spec fn slid(squares: [Square], down: Int, across: Int) -> [Square] {
  squares.map(square => (square.0 + down, square.1 + across))
}

proof fn slide_anchor(shape: [Square], pose: Pose, anchor: Square, down: Int, across: Int) {
  claim covered(shape, pose, (anchor.0 + down, anchor.1 + across))
    == slid(covered(shape, pose, anchor), down, across)
}

// Two poses that cover the same squares still do when both are slid the same way.
proof fn slide_both(
  shape: [Square],
  a: Pose,
  b: Pose,
  from_a: Square,
  from_b: Square,
  down: Int,
  across: Int,
) {
  require is_permutation(covered(shape, a, from_a), covered(shape, b, from_b))
  claim is_permutation(
    covered(shape, a, (from_a.0 + down, from_a.1 + across)),
    covered(shape, b, (from_b.0 + down, from_b.1 + across)),
  )

  slide_anchor(shape, a, from_a, down, across)
  slide_anchor(shape, b, from_b, down, across)
}

// A legal placement's squares are also covered in a kept pose that looks like its own.
proof fn has_stand_in(puzzle: Puzzle, placement: Placement, poses: [Pose], listed: [Placement]) {
  require is_legal(puzzle, placement)
  require every pose in poses { allows(puzzle.pieces[placement.piece].moves, pose) }
  require any kept in poses {
    look_alike(puzzle.pieces[placement.piece].shape, kept, placement.pose)
  }

  require every p: Placement {
    if is_legal(puzzle, p) and p.piece == placement.piece and poses.has(p.pose) { listed.has(p) }
  }

  claim any other in listed { lie_alike(puzzle, other, placement) }

  shape = puzzle.pieces[placement.piece].shape
  if poses.first_where(kept => look_alike(shape, kept, placement.pose)) is some(pose) {
    (from, to) = (corner(shape, placement.pose), corner(shape, pose))
    (down, across) = (placement.anchor.0 + from.0, placement.anchor.1 + from.1)
    slide_both(shape, pose, placement.pose, (-to.0, -to.1), (-from.0, -from.1), down, across)
    squares = covered(shape, pose, (down - to.0, across - to.1))
    prove is_permutation(squares, squares_under(puzzle, placement))
    prove every square in squares { puzzle.board.has(square) }
    prove squares[0] == (down - to.0, across - to.1)
    prove puzzle.board.has(squares[0])
    other = Placement { piece: placement.piece, pose, anchor: squares[0] }
    prove squares_under(puzzle, other) == squares
    prove is_legal(puzzle, other)
    prove listed.has(other)
    prove lie_alike(puzzle, other, placement)
  }
}

proof fn earliest_slides(squares: [Square], down: Int, across: Int) {
  require squares.size > 0
  claim earliest(slid(squares, down, across))
    == (earliest(squares).0 + down, earliest(squares).1 + across)
}

proof fn earliest_ignores_order(a: [Square], b: [Square]) {
  require is_permutation(a, b), a.size > 0
  claim earliest(a) == earliest(b)
}

// Placements on the same squares have their corners on the same square, and so they look alike.
proof fn same_look_and_spot(shape: Shape, a: Placement, b: Placement) {
  require is_permutation(covered(shape, a.pose, a.anchor), covered(shape, b.pose, b.anchor))
  claim look_alike(shape, a.pose, b.pose)
  claim if a.pose == b.pose { a.anchor == b.anchor }

  slide_anchor(shape, a.pose, (0, 0), a.anchor.0, a.anchor.1)
  slide_anchor(shape, b.pose, (0, 0), b.anchor.0, b.anchor.1)
  earliest_slides(covered(shape, a.pose, (0, 0)), a.anchor.0, a.anchor.1)
  earliest_slides(covered(shape, b.pose, (0, 0)), b.anchor.0, b.anchor.1)
  earliest_ignores_order(covered(shape, a.pose, a.anchor), covered(shape, b.pose, b.anchor))
  (top, left) = earliest(covered(shape, a.pose, a.anchor))
  slide_both(shape, a.pose, b.pose, a.anchor, b.anchor, -top, -left)
}
