import ./model { SmallPuzzle, rectangle, tetrominoes }
import ./reader

fn find(puzzle: Puzzle) -> Numbering? { find_numbering(puzzle, placements.distinct(puzzle)) }

// Returns a valid numbering's modulus, or 0 if it's exact, and the different weights that it uses.
fn summary(text: Str) -> (Int, Text)? {
  puzzle = reader.read(text)
  numbering = try find(puzzle)
  expect numbering.check(puzzle)
  weights = Set.of(numbering.weights.values()).map(weight => "{weight}").sorted()
  (numbering.modulus else 0, weights.join(" "))
}

const domino = "piece domino\n##"

expect summary(rectangle(8, 8) + domino) is none
expect summary(rectangle(1, 3) + "piece dot\n#") is none

test "the wrong area is shown by counting squares" {
  expect summary(rectangle(7, 7) + "piece six\n######") == (6, "1")
  expect summary(rectangle(8, 8) + "piece domino x31\n##") == (0, "1")
  expect summary(rectangle(8, 8) + "piece domino x9223372036854775807\n##") == (0, "1")
}

test "a chessboard without opposite corners gets its own colors" {
  board = "board\n.#######\n" + "########\n".repeat(6) + "#######.\n"
  expect summary(board + domino) == (0, "-1 1")
}

test "the classic proofs are found" {
  expect summary(rectangle(10, 10) + "piece I\n####") == (2, "0 1")
  expect summary(rectangle(10, 10) + "piece T\n###\n.#.")?.0 == 8
  expect summary(rectangle(10, 10) + "piece L\n###\n#..")?.0 == 4
  expect summary(rectangle(4, 5) + tetrominoes) == (2, "0 1")
}

test "a square that no piece reaches is singled out" {
  expect summary("board\n####.#.#\n" + domino) == (0, "0 1")
}

test "a numbering is valid, and is found whenever elimination says there's one" (
  small: SmallPuzzle,
) {
  puzzle = small.puzzle()
  if find(puzzle) is some(numbering) {
    expect numbering.check(puzzle)
  } else {
    // The last prime is larger than any minor of so small a matrix, so it stands for fractions.
    expect [2, 3, 5, 7, 31, 2_147_483_647].all(prime => not model.has_numbering(puzzle, prime))
  }
}
