import ./placements
import ./reader
import ./samples { rectangle }

const mixed = "piece a\n###\npiece b x<=4\n##\npiece c x5\n#\npiece d x6\n####"

test "the chosen pieces with counts come first, and then the squares" {
  puzzle = reader.read(rectangle(1, 3) + mixed)
  unknowns = Unknowns(puzzle, piece => piece.name != "d")
  expect List.filled_by(5, at => unknowns.role(at))
    == [:up_to_piece, :exact_piece, :square, :square, :square]

  system = unknowns.equations(puzzle, placements.distinct(puzzle))
  expect system.equations == [[2, 3, 4], [0, 2, 3], [0, 3, 4], [1, 2], [1, 3], [1, 4]]
  expect system.multiplicities == [4, 5, 1, 1, 1]
}

test "a piece's share is minus its unknown, or zero if it has none" {
  puzzle = reader.read(rectangle(1, 3) + mixed)
  unknowns = Unknowns(puzzle, piece => piece.name != "d")
  values = [-2, -1, 7, 8, 9].map(value => Integer.from_int(value))
  expect unknowns.shares(puzzle, values).map(share => share.to_int()) == [0, 2, 1, 0]
  expect unknowns.for_squares(values).map(weight => weight.to_int()) == [7, 8, 9]
}
