import ./generated { SmallPuzzle }
import ./model
import ./reader
import ./samples { rectangle }

test "counts that are too large to multiply leave copies to spare" {
  // In 64 bits, these areas would wrap around to 4.
  count = each(Int.max_value(), (1 << 62) + 1)
  pieces = "piece a x<={count}\n####\npiece b x<=1\n########"
  expect not needs_every_copy(reader.read(rectangle(1, 4) + pieces))
  expect not needs_every_copy(reader.read(rectangle(1, 4) + "piece a x<={count}\n####"))
}

test "areas that are too large for an Int are larger than the board" {
  count = each(Int.max_value(), (1 << 62) + 1)
  puzzle = reader.read(rectangle(1, 5) + "piece a x{count}\n####")
  expect spare_area(puzzle) is none and not falls_short(puzzle, puzzle.pieces)
}

test "the areas compare as they do in the model" (small: SmallPuzzle) {
  puzzle = small.puzzle()
  expect falls_short(puzzle, puzzle.pieces) == (model.number_by_area(puzzle) == 1)
  required = puzzle.pieces.sum(piece => model.required(piece) * piece.shape.size)
  expect spare_area(puzzle) == Size.of(puzzle.board.size - required)
}
