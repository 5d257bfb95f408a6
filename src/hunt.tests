import ./model { SmallPuzzle, rectangle }
import ./reader

fn find(puzzle: Puzzle) -> Outcome { find_numbering(puzzle, placements.distinct(puzzle)) }

// Returns the weights of a valid numbering, in reading order.
fn weights_for(puzzle: Puzzle) -> List<Int>? {
  outcome = find(puzzle)
  if outcome is :ruled_out(layers) { expect layers.check(puzzle) }
  :found(numbering) = outcome else return none
  expect numbering.kind == :at_most and numbering.check(puzzle)
  numbering.weights.values().map(weight => weight.to_int() else panic("a small weight"))
}

fn size_of(weights: [Int]) -> Int { weights.sum(weight => weight.abs()) }

// Checks that no numbering with few nonzero weights, all small, is plainer than the one found.
fn compare_with_trying_all(puzzle: Puzzle) {
  ways = model.positions_by_piece(puzzle)
  if ways.any(list => list.is_empty()) { return }
  found = weights_for(puzzle)
  if found is some(weights) { expect not model.can_tile(puzzle) and size_of(weights) > 0 }
  for other in model.numberings_up_to(puzzle.board.size, total: 4) {
    lead = model.lead(puzzle, ways, other) else continue
    if lead <= 0 { continue }
    weights = found else panic("{other} was missed")
    expect size_of(weights) * lead <= size_of(other) * (model.lead(puzzle, ways, weights) else 0)
  }
}

test "no small numbering is missed, or is plainer than the one that's found" (small: SmallPuzzle) {
  compare_with_trying_all(small.puzzle())
}

test "two squares that need the same partner are singled out" {
  puzzle = reader.read("board\n#..#\n####\n#..#\npiece domino\n##")
  weights = weights_for(puzzle) else panic("there's a proof")
  expect size_of(weights)
    == 3 * (model.lead(puzzle, model.positions_by_piece(puzzle), weights) else 0)
}

test "counts may be as large as an Int" {
  pieces = "piece a x{Int.max_value()}\n##\npiece b x{Int.max_value() - 1}\n##\npiece dot\n#"
  expect weights_for(reader.read(rectangle(1, 3) + pieces)) == [0, -1, 0]
}

test "a board of 150 squares is settled either way" {
  set_time_limit(120s)
  expect weights_for(reader.read(rectangle(10, 15) + "piece F\n.##\n##\n.#")) is not none
  tileable = reader.read(rectangle(10, 15) + "piece Y\n####\n.#")
  expect find(tileable) is :ruled_out(layers) and layers.check(tileable)
}
