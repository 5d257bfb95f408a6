import ./generated { SmallPuzzle }
import ./helpers { exact_or_modular }
import ./model
import ./reader
import ./samples { rectangle }

fn answer_to(text: Str, max_steps: Int = 1000) -> Answer {
  solve(reader.read(text), Limit { steps: max_steps })
}

test "a proof needs no search" {
  expect answer_to(rectangle(3, 3) + "piece domino\n##", max_steps: 0) is :impossible(_)
}

test "with no proof and no tiling, the answer is unknown" {
  expect answer_to(rectangle(2, 2) + "piece domino\n##", max_steps: 1)
    is :unknown(:stopped(1), :not_found)
  expect answer_to(rectangle(3, 5) + "piece U\n#.#\n###") is :unknown(:exhausted, :not_found)
}

test "large pieces are tiled before the equations are solved, but only within the steps given" {
  puzzle = reader.read(rectangle(20, 20) + "piece big\n" + "##########\n".repeat(10))
  listed = placements.distinct(puzzle)
  tiles = early_tiling(puzzle, listed, Limit { steps: 4 }) else panic("there's a tiling")
  expect search.find_tiling(puzzle, listed, Limit { steps: 4 }) == :found(tiles)
  expect solve(puzzle, Limit { steps: 4 }) == :tiled(tiles)
  expect solve(puzzle, Limit { steps: 3 }) is :unknown(:stopped(3), _)
}

test "one numbering has to rule out every count of an 'up to' piece" {
  text = rectangle(5, 6) + "piece L\n###\n#\n"
  expect answer_to(text + each("", "piece dot x1\n#")) is :impossible(_)
  expect answer_to(text + "piece dot x<=1\n#") is :unknown(_, :not_found)
}

test "an 'at most' proof is given however the search ended" {
  expect answer_to(rectangle(3, 3) + "piece L\n##\n#", max_steps: each(0, 1, 1000))
    is :impossible(Numbering { kind: :at_most, .. })
}

test "an 'at most' proof never displaces another" (small: SmallPuzzle) {
  puzzle = small.puzzle()
  found = exact_or_modular(puzzle, placements.distinct(puzzle)) else return
  expect solve(puzzle, Limit { steps: 1000 }) == :impossible(found)
}

test "an 'at most' proof just counts squares whenever that would do" (small: SmallPuzzle) {
  // The same pieces are tried on the small board, and on either side of 150 squares.
  board = each("", rectangle(10, 15), rectangle(9, 17))
  scale = each(1, 30)
  var puzzle = small.puzzle()
  if not board.is_empty() { puzzle.board = reader.read(board + "piece dot\n#").board }
  for edit piece in puzzle.pieces {
    if piece.supply is :exactly(copies) { piece.supply = :exactly(scale * copies) }
  }

  number = model.number_by_area(puzzle) else return
  :impossible(found) = solve(puzzle, Limit { steps: 0 }) else panic("there's a proof")
  if found.kind is :at_most {
    expect found.weights.values().all(weight => weight.to_int() == number)
  }
}

test "the answer agrees with trying everything" (small: SmallPuzzle) {
  can_tile = model.can_tile(small.puzzle())
  match answer_to(small.text(), max_steps: 1_000_000) {
    :tiled(_) => expect can_tile
    :impossible(_) => expect not can_tile
    :unknown(search_miss, hunt_miss) =>
      expect search_miss == :exhausted and hunt_miss == :not_found and not can_tile
  }
}
