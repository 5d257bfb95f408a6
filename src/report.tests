// Checks what's printed as a reader would: from the text and the puzzle alone.
import ./answer
import ./model { SmallPuzzle, rectangle, tetrominoes }
import ./reader

// Returns the whole number that follows `marker`.
fn number_after(text: Str, marker: Str) -> Int? {
  rest = try text.cut_text(marker).1
  (try rest.words().first()).trim_chars(ascii_set(".,:")).to_int()
}

fn check_printed_proof(puzzle: Puzzle, text: Str) {
  modulus = number_after(text, "under it modulo ")
  rows = text.lines()[2..]
  var weights = Map<Square, Int>()
  for (row, column) in puzzle.board {
    earlier = puzzle.board.count(square => square.0 == row and square.1 < column)
    weights[(row, column)] = rows[row].words().get(earlier)?.to_int() else panic("a number")
  }

  var pieces_total = 0
  for piece in puzzle.pieces {
    line = rows.first_where(line => line.starts_with("  {piece.name} (")) else panic("a line")
    share = number_after(line, "covers ") else number_after(line, "count as ") else panic("a share")
    if piece.copies is some(copies) { pieces_total += copies * share } else { expect share == 0 }
    ways = model.ways_to_lie(puzzle, piece)
    expect ways.size == (number_after(line, "in all ") else Int(line.contains("only placement")))
    for way in ways {
      covered = way.sum(square => weights.get(square) else panic("a square of the board"))
      expect are_equal(covered, share, modulus)
    }
  }

  board_total = weights.values().sum()
  expect number_after(text, "board totals ") == board_total
  expect (number_after(text, " = ") else number_after(text, "would total ")) == pieces_total
  expect not are_equal(board_total, pieces_total, modulus)
}

fn are_equal(a: Int, b: Int, modulus: Int?) -> Bool {
  if modulus is some(divisor) { (a - b) % divisor == 0 } else { a == b }
}

// A printed tiling, in which each square takes `pitch` columns and two rows.
type Picture { lines: List<List<Char>>, pitch: Int }

fn Picture.new(puzzle: Puzzle, text: Str) -> Picture {
  top_row = puzzle.board.keys().filter(square => square.0 == 0)
  lines = text.lines()[2..]
  pitch = (lines[0].char_count() - 3) / (top_row[top_row.size - 1].1 + 1)
  Picture { lines: lines.map(line => line.pad_end(200).char_list()), pitch }
}

fn Picture.label(self, square: Square) -> Text {
  left = 3 + @pitch * square.1
  @lines[2 * square.0 + 1][left..left + @pitch - 1].map(char => "{char}").join("").trim()
}

fn Picture.has_line_between(self, a: Square, b: Square) -> Bool {
  column = if a.0 == b.0 { 2 + @pitch * max(a.1, b.1) } else { 4 + @pitch * a.1 }
  @lines[a.0 + b.0 + 1][column] != ' '
}

// Returns the squares with the same copy's number, or else those inside the same outline.
fn Picture.tile_at(self, board: [Square], start: Square) -> List<Square> {
  if @label(start).contains("/") {
    return board.filter(square => @label(square) == @label(start))
  }

  var reached: List<Square> = [start], next = 0
  while next < reached.size {
    (row, column) = copy reached[next]
    for beside in [(row, column + 1), (row + 1, column), (row, column - 1), (row - 1, column)] {
      if not @has_line_between((row, column), beside) { _ = reached.push_unique(beside) }
    }

    next += 1
  }

  reached.sorted()
}

fn check_printed_tiling(puzzle: Puzzle, text: Str) {
  picture = Picture(puzzle, text)
  regions = Set.of(puzzle.board.map(square => picture.tile_at(puzzle.board.keys(), square)))
  var accounted_for = 0
  for piece in puzzle.pieces {
    tiles =
      regions.filter(tile => tile.all(square => picture.label(square).cut('/').0 == piece.name))
    ways = model.ways_to_lie(puzzle, piece)
    expect tiles.all(tile => ways.has(tile))
    expect tiles.size == (piece.copies else tiles.size)
    expect number_after(text, "  {piece.name}: ") == tiles.size
    accounted_for += tiles.size
  }

  expect accounted_for == regions.size
  expect regions.keys().flat_map(tile => tile).sorted() == puzzle.board.keys()
}

fn check_printed(puzzle: Puzzle) {
  text = explain(puzzle, answer.solve(puzzle, 1_000_000), 1_000_000)
  if text.starts_with("Impossible.") {
    check_printed_proof(puzzle, text)
  } else if text.starts_with("Possible.") {
    check_printed_tiling(puzzle, text)
  } else {
    expect text.starts_with("Unknown.") and not model.can_tile(puzzle)
  }
}

test "what's printed for a small puzzle stands up to checking" (small: SmallPuzzle) {
  check_printed(small.puzzle())
}

test "what's printed for the classics stands up to checking" {
  check_printed(
    reader.read(
      each(
        rectangle(10, 10) + "piece I\n####",
        rectangle(10, 10) + "piece L\n###\n#",
        rectangle(10, 10) + "piece T\n###\n.#",
        rectangle(8, 8) + "piece T\n###\n.#",
        rectangle(4, 5) + tetrominoes,
        rectangle(5, 8) + tetrominoes.replace("x1", "x2"),
      )
    )
  )
}

test "the copies of a piece in separate parts can be told apart" {
  puzzle = reader.read(rectangle(1, 4) + "piece A\n#.#")
  expect explain(puzzle, answer.solve(puzzle, 10), 10).contains("│ A/1 │ A/2 │ A/1 │ A/2 │")
  check_printed(reader.read(rectangle(3, 4) + "piece A\n..#\n#.."))
}
