import ../generated { CutPuzzle, SmallPuzzle }
import ../placements
import ../reader
import ../samples { rectangle }
import ../supply

fn squares_of(option: Option) -> List<Size> {
  option.offsets.map(offset => Size(option.anchor + offset))
}

// Works out the state again from the pieces that are laid, and compares it.
fn check_state(puzzle: Puzzle, options: Options, edit state: State, laid: [Size]) {
  tiles = laid.map(option => options.all[option])
  covered = tiles.flat_map(tile => squares_of(tile))
  left = List.filled_by(puzzle.pieces.size, index => match puzzle.pieces[index].supply {
    :unlimited => none
    :exactly(copies) | :up_to(copies) => some(copies - tiles.count(tile => tile.piece == index))
  })

  is_open = options.all.map(
    option => left[option.piece] != 0 and not squares_of(option).any(square => covered.has(square))
  )

  var open_by_square = List.filled(puzzle.board.size, List<Size>())
  var for_piece = List.filled(left.size, 0)
  for index, option in options.all {
    if not is_open[index] { continue }
    for_piece[option.piece] += 1
    for square in squares_of(option) { open_by_square[square].push(index) }
  }

  at_square = open_by_square.map(open => Int(open.size))
  var needed = 0, lacks_places = false
  for index, piece in puzzle.pieces {
    if piece.supply is not :exactly(_) { continue }
    needed += (left[index] else 0) * piece.shape.size
    if (left[index] else 0) > for_piece[index] { lacks_places = true }
  }

  var meter = Meter()
  expect state.bare.is_covered == List.filled_by(puzzle.board.size, square => covered.has(square))
  expect options.by_square.map(set => state.open.among(set, edit meter)) == open_by_square
  expect state.stock.copies_left == left
  expect state.counts.at_square == at_square and state.counts.for_piece == for_piece
  expect state.stock.spare_area == puzzle.board.size - covered.size - needed
  expect state.is_short_of_room(edit meter)
    == (lacks_places or needed > puzzle.board.size - covered.size)

  bare = List.filled_by(puzzle.board.size, at => Size(at)).filter(at => not covered.has(at))
  expect state.tightest_square(edit meter) == bare.min_by(square => at_square[square])
}

type Move = lay(u8) | take_up

fn check_moves(puzzle: Puzzle, moves: [Move]) {
  options = Options(puzzle, placements.distinct(puzzle))
  var state = State(puzzle, options, supply.spare_area(puzzle) else return)
  var laid = List<Size>(), meter = Meter()
  for move in moves {
    open = options.by_piece.flat_map(set => state.open.among(set, edit meter))
    match move {
      :lay(choice) => if not open.is_empty() {
        option = open[Int(choice) % open.size]
        laid.push(option)
        state.lay(options, option, edit meter)
      }
      :take_up => if laid.pop() is some(option) { state.take_up(options, option, edit meter) }
    }

    check_state(puzzle, options, edit state, laid)
  }
}

test "the running counts stay right as pieces are laid and taken up" (
  small: SmallPuzzle,
  cut: CutPuzzle,
  moves: [Move; 8],
) {
  check_moves(small.puzzle(), moves)
  if cut.puzzle() is some(puzzle) { check_moves(puzzle, moves) }
}

test "the tightest square is kept track of when a step changes only part of the board" (
  small: SmallPuzzle,
  moves: [Move; 8],
) {
  // The small board is repeated, so that tight squares are spread over many blocks.
  var puzzle = small.puzzle()
  for (row, column) in puzzle.board.keys() {
    for copy_at in 1..20 {
      puzzle.board.add((row + 3 * (copy_at / 4), column + 4 * (copy_at % 4)))
    }
  }

  check_moves(puzzle, moves)
}

test "a filler that takes the area of the counted pieces is a dead end" {
  // The bar goes first, and leaves two places for the dominoes, but only three squares.
  puzzle = reader.read(rectangle(1, 6) + "piece bar\n###\npiece domino x2\n##")
  check_moves(puzzle, [:lay(0), :take_up])
}
