import tasks
import ./generated { CutPuzzle, SmallPuzzle }
import ./model
import ./reader
import ./samples { rectangle, tetrominoes }
import ./tiling

fn outcome(text: Str, max_steps: Int = 100_000) -> Outcome {
  puzzle = reader.read(text)
  ended = find_tiling(puzzle, placements.distinct(puzzle), Limit { steps: max_steps })
  if ended is :found(tiles) { expect tiling.check(puzzle, tiles) }
  ended
}

expect outcome(rectangle(8, 8) + "piece T\n###\n.#.") is :found(_)
expect outcome(rectangle(5, 8) + tetrominoes.replace("x1", "x2")) is :found(_)
expect outcome(rectangle(4, 5) + tetrominoes) is :exhausted
expect outcome(rectangle(3, 3) + "piece L\n##\n#") is :exhausted

test "a count is met exactly, even if another piece could do the job" {
  expect outcome(rectangle(2, 3) + "piece dot\n#\npiece domino x2\n##") is :found(tiles)
    and tiles.size == 4
  expect outcome(rectangle(2, 3) + "piece dot\n#\npiece domino x4\n##") is :exhausted
}

test "a filler doesn't crowd out the pieces that have counts" {
  expect outcome(rectangle(10, 10) + "piece dot\n#\npiece domino x49\n##", 100) is :found(_)
  expect outcome(rectangle(2, 3) + "piece dot\n#\npiece domino x9223372036854775807\n##")
    is :exhausted
}

test "an 'up to' count may be met or not, but is never passed" {
  text = rectangle(3, 5) + "piece O\n##\n##\npiece dot x<="
  expect outcome(text + "{each(7, 8, Int.max_value())}\n#") is :found(_)
  expect outcome(text + "6\n#") is :exhausted
}

test "an 'up to' piece needn't fit, and leaves the exact counts their room" {
  pieces = "piece box x<=2\n##\n##\npiece bar x<=9\n###\npiece domino x3\n##"
  expect outcome(rectangle(1, 6) + pieces) is :found(tiles) and tiles.size == 3
}

test "an 'up to' piece isn't spent while others will do" {
  // Once the only bar is laid, the rest of an even board can't be covered.
  side = each(10, 11)
  expect outcome(rectangle(side, side) + "piece bar x<=1\n###\npiece domino\n##", 1000) is :found(_)
}

test "a supply that's smaller than the board ends the search before it starts" {
  (copies, is_short) = each((2, true), (3, false), (Int.max_value(), false))
  text = rectangle(1, 9) + "piece bar x1\n###\npiece domino x<={copies}\n##"
  expect outcome(text, 0) == if is_short { :exhausted } else { :stopped(0) }
}

test "the bound is the number of pieces that may be laid" {
  strip = rectangle(1, 6) + "piece domino\n##"
  expect outcome(strip, max_steps: 3) is :found(_)
  max_steps = each(0, 2)
  expect outcome(strip, max_steps) == :stopped(max_steps)
}

// The bound on steps only bounds the wait if a step doesn't look at the whole board.
test "a step stays quick on a huge board, whether the search goes forward or backs up" {
  set_time_limit(120s)
  (board, pieces, has_tiling) = each(
    (rectangle(1, 400_000), "piece dot\n#", true),
    (rectangle(400_000, 1), "piece dot x400000\n#", true),
    (rectangle(600, 600), "piece domino fixed\n##", true),
    (rectangle(600, 601), "piece domino fixed\n##\npiece bar fixed\n####", false),
  )
  puzzle = reader.read(board + pieces)
  listed = placements.distinct(puzzle)
  ended = tasks.isolated(
    limits: tasks.Limits { cpu: :total(10s), memory: 1 << 30 },
    () => find_tiling(puzzle, listed, Limit { steps: 500_000 }),
  )
  expect if has_tiling { ended is :found(_) } else { ended == :stopped(500_000) }
}

test "a search that runs out of work gives the steps that it took" (
  small: SmallPuzzle,
  visits: u8,
) {
  puzzle = small.puzzle()
  listed = placements.distinct(puzzle)
  ended = find_tiling(puzzle, listed, Limit { steps: 100_000, visits })
  steps = if ended is :stopped(taken) { taken } else { 100_000 }
  expect find_tiling(puzzle, listed, Limit { steps }) == ended
}

// "Unknown" prints this step, so a change to how work is counted changes what users see.
test "a limit on work bounds the wait however slow the steps are, and ends at a known step" {
  var squares = rectangle(35, 35)
  for side in 1..=15 {
    squares.add("piece s{side} x<=1\n" + ("#".repeat(side) + "\n").repeat(side))
  }

  (text, steps): (Text, Int) = each(
    (squares, 636),
    (rectangle(101, 101) + "piece O\n##\n##\npiece dot x<=5\n#", 2026),
    (rectangle(24, 22) + "piece T\n###\n.#", 87209),
  )
  puzzle = reader.read(text)
  listed = placements.distinct(puzzle)
  ended = tasks.isolated(
    limits: tasks.Limits { cpu: :total(10s), memory: 1 << 30 },
    () => find_tiling(puzzle, listed, Limit { steps: Int.max_value(), visits: 50_000_000 }),
  )
  expect ended == :stopped(steps)
}

test "a tiling is found whenever trying everything finds one" (small: SmallPuzzle) {
  expect (outcome(small.text()) is :found(_)) == model.can_tile(small.puzzle())
}

test "a counted piece that fits nowhere ends the search before it starts" {
  expect outcome(rectangle(1, 6) + "piece dot\n#\npiece box x1\n##\n##", 0) is :exhausted
}

fn Option.squares(self) -> List<Size> { @offsets.map(offset => Size(@anchor + offset)) }

// Works out the state again from the pieces that are laid, and compares it.
fn check_state(puzzle: Puzzle, options: Options, edit state: State, laid: [Size]) {
  tiles = laid.map(option => options.all[option])
  covered = tiles.flat_map(tile => tile.squares())
  left = List.filled_by(puzzle.pieces.size, index => match puzzle.pieces[index].supply {
    :unlimited => none
    :exactly(copies) | :up_to(copies) => some(copies - tiles.count(tile => tile.piece == index))
  })

  is_open = options.all.map(
    option => left[option.piece] != 0 and not option.squares().any(square => covered.has(square))
  )

  var open_by_square = List.filled(puzzle.board.size, List<Size>())
  var for_piece = List.filled(left.size, 0)
  for index, option in options.all {
    if not is_open[index] { continue }
    for_piece[option.piece] += 1
    for square in option.squares() { open_by_square[square].push(index) }
  }

  at_square = open_by_square.map(open => Int(open.size))
  var needed = 0, lacks_places = false
  for index, piece in puzzle.pieces {
    if piece.supply is not :exactly(_) { continue }
    needed += (left[index] else 0) * piece.shape.size
    if (left[index] else 0) > for_piece[index] { lacks_places = true }
  }

  expect state.is_covered == List.filled_by(puzzle.board.size, square => covered.has(square))
  expect options.by_square.map(set => state.open_in(set)) == open_by_square
  expect state.copies_left == left
  expect state.open_at_square == at_square and state.open_for_piece == for_piece
  expect state.spare_area == puzzle.board.size - covered.size - needed
  expect state.is_short_of_room() == (lacks_places or needed > puzzle.board.size - covered.size)

  bare = List.filled_by(puzzle.board.size, at => Size(at)).filter(at => not covered.has(at))
  expect state.tightest_square() == bare.min_by(square => at_square[square])
}

type Move = lay(u8) | take_up

fn check_moves(puzzle: Puzzle, moves: [Move]) {
  options = Options(puzzle, placements.distinct(puzzle))
  var state = State(puzzle, options, supply.spare_area(puzzle) else return)
  var laid = List<Size>()
  for move in moves {
    open = options.by_piece.flat_map(set => state.open_in(set))
    match move {
      :lay(choice) => if not open.is_empty() {
        option = open[Int(choice) % open.size]
        laid.push(option)
        state.lay(options, option)
      }
      :take_up => if laid.pop() is some(option) { state.take_up(options, option) }
    }

    check_state(puzzle, options, edit state, laid)
  }
}

test "the running counts stay right as pieces are laid and taken up" (
  small: SmallPuzzle,
  cut: CutPuzzle,
  moves: [Move; 8],
) {
  check_moves(small.puzzle(), moves)
  if cut.puzzle() is some(puzzle) { check_moves(puzzle, moves) }
}

test "the tightest square is kept track of when a step changes only part of the board" (
  small: SmallPuzzle,
  moves: [Move; 8],
) {
  // The small board is repeated, so that tight squares are spread over many blocks.
  var puzzle = small.puzzle()
  for (row, column) in puzzle.board.keys() {
    for copy_at in 1..20 {
      puzzle.board.add((row + 3 * (copy_at / 4), column + 4 * (copy_at % 4)))
    }
  }

  check_moves(puzzle, moves)
}

test "a filler that takes the area of the counted pieces is a dead end" {
  // The bar goes first, and leaves two places for the dominoes, but only three squares.
  puzzle = reader.read(rectangle(1, 6) + "piece bar\n###\npiece domino x2\n##")
  check_moves(puzzle, [:lay(0), :take_up])
}
