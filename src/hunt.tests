import ./generated { SmallPuzzle }
import ./helpers { exact_or_modular }
import ./model
import ./reader
import ./samples { rectangle }

fn find(puzzle: Puzzle) -> Outcome { find_numbering(puzzle, placements.distinct(puzzle)) }

// Returns the weights of a valid numbering, in reading order.
fn weights_for(puzzle: Puzzle) -> List<Int>? {
  outcome = find(puzzle)
  if outcome is :ruled_out(layers) { expect layers.check(puzzle) }
  :found(numbering) = outcome else return none
  expect numbering.kind == :at_most and numbering.check(puzzle)
  numbering.weights.values().map(weight => weight.to_int() else panic("a small weight"))
}

fn size_of(weights: [Int]) -> Int { weights.sum(weight => weight.abs()) }

// Checks that no numbering with few nonzero weights, all small, is plainer than the one found.
fn compare_with_trying_all(puzzle: Puzzle) {
  ways = model.positions_by_piece(puzzle)
  if model.has_stranded_piece(puzzle) { return }
  found = weights_for(puzzle)
  if found is some(weights) { expect not model.can_tile(puzzle) and size_of(weights) > 0 }
  if model.number_by_area(puzzle) is some(number) {
    expect found == List.filled(puzzle.board.size, number)
    return
  }

  for other in model.numberings_up_to(puzzle.board.size, total: 4) {
    lead = model.lead(puzzle, ways, other) else continue
    if lead <= 0 { continue }
    weights = found else panic("{other} was missed")
    expect size_of(weights) * lead <= size_of(other) * (model.lead(puzzle, ways, weights) else 0)
  }
}

test "no small numbering is missed, or is plainer than the one that's found" (small: SmallPuzzle) {
  compare_with_trying_all(small.puzzle())
}

test "two squares that need the same partner are singled out" {
  puzzle = reader.read("board\n#..#\n####\n#..#\npiece domino\n##")
  weights = weights_for(puzzle) else panic("there's a proof")
  expect size_of(weights)
    == 3 * (model.lead(puzzle, model.positions_by_piece(puzzle), weights) else 0)
}

test "counts may be as large as an Int" {
  pieces = "piece a x{Int.max_value()}\n##\npiece b x{Int.max_value() - 1}\n##\npiece dot\n#"
  expect weights_for(reader.read(rectangle(1, 3) + pieces)) == [-1, -1, -1]
}

test "an 'up to' count may be as large as an Int, and its limit is never negative" {
  // On the second board, the dominoes' area is no reason.
  (board, weights): (Str, List<Int>) = each(("###", [-1, -1, -1]), ("###.#", [0, -1, 0, 0]))
  pieces = "piece a x2\n##\npiece b x<={Int.max_value()}\n###\npiece dot\n#"
  puzzle = reader.read("board\n{board}\n{pieces}")
  expect weights_for(puzzle) == weights
  expect find(puzzle) is :found(numbering) and numbering.shares[1].is_zero()
}

test "an 'up to' count gives a proof just while it's too small" {
  copies = each(1..=9)
  puzzle = reader.read(rectangle(3, 5) + "piece O\n##\n##\npiece dot x<={copies}\n#")
  expect (weights_for(puzzle) is not none) == (copies < 7)
}

test "a board of 150 squares is settled either way" {
  set_time_limit(120s)
  expect weights_for(reader.read(rectangle(10, 15) + "piece F\n.##\n##\n.#")) is not none
  tileable = reader.read(rectangle(10, 15) + "piece Y\n####\n.#")
  expect find(tileable) is :ruled_out(layers) and layers.check(tileable)
}

fn largest(weights: [Int]) -> Int? { weights.map(weight => weight.abs()).max() }

const s_piece = "piece S\n.##\n##"

test "S tetrominoes on 20 by 20 get small numbers, with a count or without" {
  piece = each(s_piece, "piece S x100\n.##\n##", "piece S no-flips\n.##\n##")
  weights = weights_for(reader.read(rectangle(20, 20) + piece)) else panic("there's a proof")
  expect largest(weights) is 1 | 2
}

test "a large board with a local fault has zeros everywhere else" {
  board = "board\n#{".".repeat(22)}#\n{"#".repeat(24)}\n#.{"#".repeat(20)}.#\n"
  puzzle = reader.read(board + "..{"#".repeat(20)}\n".repeat(17) + "piece domino\n##")
  expect weights_for(puzzle)?.filter(weight => weight != 0).sorted() == [-1, -1, 1, 1, 1, 1]
}

test "on a large board too, an 'up to' count gives a proof just while it's too small" {
  // The squares leave a row and a column bare.
  copies = each(1, 24, 25, 168, Int.max_value())
  puzzle = reader.read(rectangle(13, 13) + "piece O\n##\n##\npiece dot x<={copies}\n#")
  expect if copies < 25 {
    weights_for(puzzle) is not none
  } else {
    find(puzzle) == :missed(:not_found)
  }
}

test "a large board's proof isn't lost to an 'up to' piece that's no help" {
  spare = "piece spare x<={each(1, 99, Int.max_value())}\n{each(".##\n##", "#".repeat(21))}"
  weights = weights_for(reader.read(rectangle(20, 20) + s_piece + "\n" + spare))
    else panic("there's a proof")
  expect largest(weights) is 1 | 2
}

test "the hunt is exact on 150 squares, and an estimate on 151" {
  pieces = "piece domino\n##\npiece bar x1\n###\npiece dot\n#"
  expect find(reader.read(rectangle(1, 150) + pieces)) is :ruled_out(_)
  expect find(reader.read(rectangle(1, 151) + pieces)) == :missed(:not_found)
}

test "too many counted squares are proved by their area alone, on a large board too" {
  puzzle =
    reader.read(rectangle(20, 20) + "piece a x{each(201, Int.max_value())}\n##\npiece dot\n#")
  expect by_area_bounds(puzzle, placements.distinct(puzzle)) is some(numbering)
    and numbering.check(puzzle)
    and find(puzzle) == :found(numbering)
}

test "a supply that's too small is proved by its area alone, on a large board too" {
  puzzle = reader.read(rectangle(20, 20) + "piece a x<=199\n##\npiece dot x1\n#")
  expect by_area_bounds(puzzle, placements.distinct(puzzle)) is some(numbering)
    and numbering.check(puzzle)
    and find(puzzle) == :found(numbering)
}

test "counting squares gives a limit of 0 to a piece that may be left out, or that fits nowhere" {
  (pieces, limits): (Str, List<Int>) = each(
    ("piece a x<=2\n##\npiece nowhere x<=1\n##\n##\npiece dot x1\n#", [2, 0, 1]),
    ("piece a x<=2\n##\npiece bar\n###\npiece dot x11\n#", [0, 0, -1]),
  )
  expect find(reader.read(rectangle(1, 10) + pieces)) is :found(numbering)
    and numbering.shares == limits.map(limit => Integer.from_int(limit))
}

test "with too little work the hunt gives up, and never says that there's nothing" {
  puzzle = reader.read(rectangle(20, 20) + s_piece)
  (additions, is_enough) =
    each((0, false), (2_000_000, false), (2_300_000, false), (3_000_000, true))
  outcome = on_large_board(puzzle, placements.distinct(puzzle), Budget(additions))
  expect if is_enough {
    outcome is :found(found) and found.check(puzzle)
  } else {
    outcome == :missed(:gave_up)
  }
}

test "rounding finds a numbering just when the exact hunt does" (small: SmallPuzzle) {
  puzzle = small.puzzle()
  if model.has_stranded_piece(puzzle) { return }
  outcome = on_large_board(puzzle, placements.distinct(puzzle), Budget(max_additions))
  if find(puzzle) is :found(_) {
    expect outcome is :found(numbering) and numbering.check(puzzle)
  } else {
    expect outcome == :missed(:not_found)
  }
}

test "the plainest numbering is kept if it stays within 20" {
  weights = weights_for(reader.read(rectangle(9, 10) + "piece N no-flips\n##\n.###"))
  expect largest(weights else panic("there's a proof")) == 19
}

test "a number beyond 20 gives way to smaller ones" {
  // The plainest numberings go up to 277 and 23.
  text = each(rectangle(6, 10) + "piece F\n.##\n##\n.#", rectangle(5, 6) + "piece Y\n####\n.#")
  weights = weights_for(reader.read(text)) else panic("there's a proof")
  expect largest(weights) is some(1..=7)
}

// Returns the weights that are printed if this is the plainest numbering of three squares.
fn after_making_smaller(pieces: Str, plainest: [Int]) -> List<Int?> {
  puzzle = reader.read(rectangle(1, 3) + pieces)
  listed = placements.distinct(puzzle)
  numbering = with_limits(puzzle, listed, plainest.map(weight => Integer.from_int(weight)))
  made_smaller(puzzle, listed, numbering).weights.values().map(weight => weight.to_int())
}

test "20 is the last number that's kept, either side of zero" {
  expect after_making_smaller("piece a\n##", [20, -20, 1]) == [20, -20, 1]
  expect after_making_smaller("piece a\n##", [20, -21, 2]) == [1, -1, 1]
}

const small_pieces: List<Text> =
  ["###", "##\n#", "####", "##\n##", "###\n.#", ".##\n##", "###\n#"] + samples.pentominoes

test "no number goes beyond 50 on a rectangle up to 10 by 10 with one small piece" {
  set_time_limit(120s)
  drawing = each(small_pieces)
  moves = each("", "no-flips", "fixed")
  for rows in 1..=10 {
    for columns in 1..=10 {
      copies = max(rows * columns / drawing.count("#"), 1)
      for count in ["", "x{copies}", "x<={copies}"] {
        puzzle = reader.read(rectangle(rows, columns) + "piece P {moves} {count}\n{drawing}")
        if exact_or_modular(puzzle, placements.distinct(puzzle)) is not none { continue }
        if weights_for(puzzle) is some(weights) { expect largest(weights) is some(1..=50) }
      }
    }
  }
}
