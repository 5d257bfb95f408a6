import ./generated { SmallPuzzle }
import ./model
import ./reader
import ./samples { rectangle }

fn count_on_3_by_3(piece: Str) -> Int { distinct(reader.read(rectangle(3, 3) + piece)).size }

expect count_on_3_by_3("piece domino\n##") == 12
expect count_on_3_by_3("piece square\n##\n##") == 4
expect count_on_3_by_3("piece long\n####") == 0
expect count_on_3_by_3("piece L\n###\n#") == 16
expect count_on_3_by_3("piece L no-flips\n###\n#") == 8
expect count_on_3_by_3("piece L fixed\n###\n#") == 2

test "a piece that may not be flipped doesn't fit its mirror image" {
  board = "board\n##.\n.##\n"
  expect distinct(reader.read(board + "piece S\n.##\n##.")).size == 1
  expect distinct(reader.read(board + "piece S no-flips\n.##\n##.")).size == 0
}

test "each way that a piece can lie is listed once" (small: SmallPuzzle) {
  puzzle = small.puzzle()
  for index, piece in puzzle.pieces {
    listed = distinct(puzzle).filter(placement => placement.piece == index)
    expect listed.map(placement => placement.squares(puzzle).sorted()).sorted()
      == model.ways_to_lie(puzzle, piece)
  }
}
