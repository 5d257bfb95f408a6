import ./model { SmallPuzzle, rectangle, tetrominoes }
import ./reader
import ./tiling

fn outcome(text: Str, max_steps: Int = 100_000) -> Outcome {
  puzzle = reader.read(text)
  ended = find_tiling(puzzle, placements.distinct(puzzle), max_steps)
  if ended is :found(tiles) { expect tiling.check(puzzle, tiles) }
  ended
}

expect outcome(rectangle(8, 8) + "piece T\n###\n.#.") is :found(_)
expect outcome(rectangle(5, 8) + tetrominoes.replace("x1", "x2")) is :found(_)
expect outcome(rectangle(4, 5) + tetrominoes) is :exhausted
expect outcome(rectangle(3, 3) + "piece L\n##\n#") is :exhausted

test "a count is met exactly, even if another piece could do the job" {
  expect outcome(rectangle(2, 3) + "piece dot\n#\npiece domino x2\n##") is :found(tiles)
    and tiles.size == 4
  expect outcome(rectangle(2, 3) + "piece dot\n#\npiece domino x4\n##") is :exhausted
}

test "a filler doesn't crowd out the pieces that have counts" {
  expect outcome(rectangle(10, 10) + "piece dot\n#\npiece domino x49\n##", 100) is :found(_)
  expect outcome(rectangle(2, 3) + "piece dot\n#\npiece domino x9223372036854775807\n##")
    is :exhausted
}

test "the bound is the number of pieces that may be laid" {
  strip = rectangle(1, 6) + "piece domino\n##"
  expect outcome(strip, max_steps: 3) is :found(_)
  expect outcome(strip, max_steps: each(0, 2)) is :out_of_steps
}

test "a tiling is found whenever trying everything finds one" (small: SmallPuzzle) {
  expect (outcome(small.text()) is :found(_)) == model.can_tile(small.puzzle())
}
