// Checks what's printed as a reader would: from the text and the puzzle alone.
import ./answer
import ./generated { CutPuzzle, SmallPuzzle }
import ./model
import ./reader
import ./samples { rectangle, tetrominoes }
import ./search { Limit }

fn solve_in(puzzle: Puzzle, steps: Int) -> Answer { answer.solve(puzzle, Limit { steps }) }

// Returns the whole number that follows `marker`.
fn number_after(text: Str, marker: Str) -> Int? {
  rest = try text.cut_text(marker).1
  (try rest.words().first()).trim_chars(ascii_set(".,:")).to_int()
}

// The numbers in a printed proof.
type Proof { weights: Map<Square, Int>, shares: List<Int>, modulus: Int?, is_at_most: Bool }

fn Proof.new(puzzle: Puzzle, text: Str) -> Proof {
  rows = text.lines()[2..]
  top_row = puzzle.board.keys().filter(square => square.0 == 0)
  pitch = (rows[0].size - 1) / (top_row[top_row.size - 1].1 + 1)

  // Each number has to be in its square's own column.
  weights = Map.of(puzzle.board.keys(), square => {
    left = 1 + pitch * square.1
    (square, rows[square.0][left..left + pitch].trim_start().to_int() else panic("a number"))
  })

  is_at_most = text.contains("would total at most ")
  covers = if is_at_most { "covers at most " } else { "covers " }
  shares = puzzle.pieces.map(piece => {
    line = rows.first_where(line => line.starts_with("  {piece.name} (")) else panic("a line")
    number_after(line, covers) else number_after(line, "count as ") else panic("a share")
  })

  Proof { weights, shares, modulus: number_after(text, "under it modulo "), is_at_most }
}

fn Proof.under(self, squares: [Square]) -> List<Int> {
  squares.map(square => @weights.get(square) else panic("a square of the board"))
}

// Returns how a total should be written.
fn Proof.written(self, total: Int) -> Text {
  modulus = @modulus else return "{total}"
  if 0 <= total < modulus { return "{total} modulo {modulus}" }
  "{total}, which is {total.floor_mod(modulus)} modulo {modulus}"
}

fn heading_of(piece: Piece) -> Text {
  supply = match piece.supply {
    :unlimited => "any number"
    :exactly(copies) => "exactly {copies}"
    :up_to(copies) => "up to {copies}"
  }

  moves = match piece.moves {
    :turns_and_flips => "may be turned and flipped"
    :turns => "may be turned but not flipped"
    :fixed => "may not be turned or flipped"
  }

  "  {piece.name} ({supply}, {moves})"
}

fn check_printed_proof(puzzle: Puzzle, text: Str) {
  printed = Proof(puzzle, text)
  grid = text.split_text("Wherever")[0].lines()[2..]
  expect grid.sum(row => row.words().count()) == puzzle.board.size

  at_most = if printed.is_at_most { "at most " } else { "" }
  var pieces_total = 0, terms = List<Text>(), needs_every_copy = false
  for index, piece in puzzle.pieces {
    share = printed.shares[index]
    if piece.supply is :unlimited { expect share == 0 }
    if piece.supply is :up_to(_) and not printed.is_at_most and share != 0 {
      expect model.needs_every_copy(puzzle)
      needs_every_copy = true
    }

    if piece.supply is :exactly(copies) | :up_to(copies) and share != 0 {
      pieces_total += copies * share
      terms.push("{copies} × {share}")
    }

    ways = model.ways_to_lie(puzzle, piece)
    sums = ways.map(way => printed.under(way).sum())
    if printed.is_at_most {
      expect sums.all(sum => sum <= share)
      if piece.supply is :exactly(_) { expect sums.has(share) }
      if piece.supply is :up_to(_) { expect (sums + [0]).max() == share }
    } else {
      expect sums.all(sum => are_equal(sum, share, printed.modulus))
    }

    expect text.lines().has(
      heading_of(piece) + match ways.size {
        0 => " fits nowhere, so it may as well count as {share}."
        1 => " covers {at_most}{share} in its only placement."
        count => " covers {at_most}{share} in all {count.with_commas()} placements."
      }
    )
  }

  expect text.contains("Every copy") == needs_every_copy
  if needs_every_copy {
    squares = "{puzzle.board.size} squares"
    expect text.contains(
      "\n\nEvery copy is needed, since the pieces and the board both have {squares}.\nSo the pieces"
    )
  }

  board_total = printed.weights.values().sum()
  working = if terms.is_empty() { "" } else { terms.join(" + ") + " = " }
  expect text.lines().last_items(2) == [
    "So the pieces of any tiling would total {at_most}{working}{printed.written(pieces_total)}.",
    "But the board totals {printed.written(board_total)}.",
  ]
  expect not are_equal(board_total, pieces_total, printed.modulus)
  if printed.is_at_most {
    expect board_total > pieces_total and printed.modulus is none
    var common = 0
    for _, weight in printed.weights { common = common.gcd(weight) }
    expect common == 1
  }
}

fn are_equal(a: Int, b: Int, modulus: Int?) -> Bool {
  if modulus is some(divisor) { (a - b) % divisor == 0 } else { a == b }
}

// A printed tiling, in which each square takes `pitch` columns and two rows.
type Picture { lines: List<List<Char>>, pitch: Int }

fn Picture.new(puzzle: Puzzle, text: Str) -> Picture {
  top_row = puzzle.board.keys().filter(square => square.0 == 0)
  lines = text.lines()[2..]
  pitch = (lines[0].char_count() - 3) / (top_row[top_row.size - 1].1 + 1)
  Picture { lines: lines.map(line => line.pad_end(200).char_list()), pitch }
}

fn Picture.label(self, square: Square) -> Text {
  left = 3 + @pitch * square.1
  @lines[2 * square.0 + 1][left..left + @pitch - 1].map(char => "{char}").join("").trim()
}

fn Picture.has_line_between(self, a: Square, b: Square) -> Bool {
  column = if a.0 == b.0 { 2 + @pitch * max(a.1, b.1) } else { 4 + @pitch * a.1 }
  @lines[a.0 + b.0 + 1][column] != ' '
}

// Returns the squares with the same copy's number, or else those inside the same outline.
fn Picture.tile_at(self, board: [Square], start: Square) -> List<Square> {
  if @label(start).contains("/") {
    return board.filter(square => @label(square) == @label(start))
  }

  var reached: List<Square> = [start], next = 0
  while next < reached.size {
    (row, column) = copy reached[next]
    for beside in [(row, column + 1), (row + 1, column), (row, column - 1), (row - 1, column)] {
      if not @has_line_between((row, column), beside) { _ = reached.push_unique(beside) }
    }

    next += 1
  }

  reached.sorted()
}

// Returns the mark that the key under a tiling gives to a piece.
fn mark_of(piece: Piece, text: Str) -> Text {
  line = text.lines().first_where(line => line.starts_with("  {piece.name}: ")) else panic("a key")
  rest = line.cut_text(", marked ").1 else return piece.name
  rest.cut(',').0
}

fn check_printed_tiling(puzzle: Puzzle, text: Str) {
  marks = puzzle.pieces.map(piece => mark_of(piece, text))
  expect Set.of(marks).size == puzzle.pieces.size

  picture = Picture(puzzle, text)
  regions = Set.of(puzzle.board.map(square => picture.tile_at(puzzle.board.keys(), square)))
  var accounted_for = 0
  for index, piece in puzzle.pieces {
    tiles =
      regions.filter(tile => tile.all(square => picture.label(square).cut('/').0 == marks[index]))
    ways = model.ways_to_lie(puzzle, piece)
    expect tiles.all(tile => ways.has(tile))
    expect model.may_use(piece, tiles.size)
    expect number_after(text, "  {piece.name}: ") == tiles.size
    accounted_for += tiles.size
  }

  expect accounted_for == regions.size
  expect regions.keys().flat_map(tile => tile).sorted() == puzzle.board.keys()
}

// The list has to have a line for each way that a piece can lie, and no other line.
fn check_printed_list(puzzle: Puzzle, printed: Proof?, text: Str) {
  var expected = List<Text>()
  for piece in puzzle.pieces {
    for way in model.ways_to_lie(puzzle, piece) {
      var line = "  {piece.name}" + way.map(((row, column)) => " ({row + 1},{column + 1})").join("")
      if printed is some(numbers) {
        under = numbers.under(way)
        line.add(": {under.map(n => "{n}").join(" + ")} = {numbers.written(under.sum())}")
      }

      expected.push(line)
    }
  }

  expect text.lines()[2..].sorted().join("\n") == expected.sorted().join("\n")
}

fn check_printed(puzzle: Puzzle) {
  solved = solve_in(puzzle, 1_000_000)
  text = explain(puzzle, solved)
  var printed: Proof? = none
  if text.starts_with("Impossible.") {
    check_printed_proof(puzzle, text)
    printed = Proof(puzzle, text)
  } else if text.starts_with("Possible.") {
    check_printed_tiling(puzzle, text)
  } else {
    expect text.starts_with("Unknown.") and not model.can_tile(puzzle)
  }

  check_printed_list(puzzle, printed, list_placements(puzzle, solved))
}

test "what's printed for a small puzzle stands up to checking" (small: SmallPuzzle) {
  check_printed(small.puzzle())
}

test "what's printed for a box of pieces stands up to checking" {
  check_printed(generated.box_puzzle(each(0..100)))
}

test "a board that was cut into its pieces gets a tiling that reads back" (cut: CutPuzzle) {
  puzzle = cut.puzzle() else return
  text = explain(puzzle, solve_in(puzzle, 1_000_000))
  expect text.starts_with("Possible.")
  check_printed_tiling(puzzle, text)
  for index, piece in puzzle.pieces {
    expected = if cut.shares_initials and puzzle.pieces.size > 1 {
      "{index + 1}"
    } else {
      "{piece.name[..1]}"
    }

    expect mark_of(piece, text) == expected
  }
}

test "what's printed for the classics stands up to checking" {
  check_printed(
    reader.read(
      each(
        rectangle(10, 10) + "piece I\n####",
        rectangle(10, 10) + "piece L\n###\n#",
        rectangle(10, 10) + "piece T\n###\n.#",
        rectangle(9, 5) + "piece Z\n..#\n###\n#",
        rectangle(8, 8) + "piece T\n###\n.#",
        rectangle(8, 8) + "piece S\n.##\n##",
        rectangle(5, 5) + "piece Y x5\n####\n.#",
        rectangle(4, 5) + tetrominoes,
        rectangle(5, 8) + tetrominoes.replace("x1", "x2"),
      )
    )
  )
}

test "the copies of a piece in separate parts can be told apart" {
  puzzle = reader.read(rectangle(1, 4) + "piece A\n#.#")
  expect explain(puzzle, solve_in(puzzle, 10)).contains("│ A/1 │ A/2 │ A/1 │ A/2 │")
  check_printed(reader.read(rectangle(3, 4) + "piece A\n..#\n#.."))
  check_printed(reader.read(rectangle(6, 4) + "piece A fixed\n#.#"))  // This has twelve copies.
}

test "the working adds up each counted piece that covers something" {
  puzzle = reader.read(rectangle(1, 5) + "piece domino x3\n##\npiece bar x2\n###\npiece dot x1\n#")
  expect explain(puzzle, solve_in(puzzle, 0)).contains("would total 3 × 2 + 2 × 3 + 1 × 1 = 13.\n")
}

test "the working is shown with a modulus" {
  check_printed(reader.read(rectangle(3, 3) + "piece a x3\n#\npiece b x2\n##\npiece c\n###"))
}

test "the working is shown with negative shares" {
  puzzle = reader.read(rectangle(1, 3) + "piece a x2\n#\npiece b x1\n##")
  numbering = Numbering {
    weights: Map.of(puzzle.board.keys(), square => (square, Integer.from_int(-1))),
    shares: [Integer.from_int(-1), Integer.from_int(-2)],
    kind: :exact,
  }

  check_printed_proof(puzzle, explain(puzzle, :impossible(numbering)))
}

test "an 'at most' proof gives each limit, and each placement's own sum" {
  pieces = "piece domino x2\n##\npiece dot\n#\npiece bar\n###\npiece box\n##\n##"
  puzzle = reader.read(rectangle(1, 3) + pieces)
  numbering = Numbering {
    weights: Map.of(puzzle.board.keys(), square => (square, Integer.from_int(-(square.1 % 2)))),
    shares: [-1, 0, 0, 0].map(limit => Integer.from_int(limit)),
    kind: :at_most,
  }

  text = explain(puzzle, :impossible(numbering))
  expect text.contains("would total at most 2 × -1 = -2.\n")
  check_printed_proof(puzzle, text)
  check_printed_list(puzzle, Proof(puzzle, text), list_placements(puzzle, :impossible(numbering)))
}

test "the working mixes exact and 'up to' counts, and leaves out a piece whose limit is 0" {
  pieces = "piece a x1\n##\npiece b x<=2\n#\npiece box x<=5\n##\n##\npiece long\n#########"
  puzzle = reader.read(rectangle(1, 7) + pieces)
  check_printed(puzzle)
  expect explain(puzzle, solve_in(puzzle, 0)).contains("at most 1 × 2 + 2 × 1 = 4.\n")
}

test "an unknown answer says if the hunt gave up" {
  puzzle = reader.read(rectangle(2, 2) + "piece domino\n##")
  expect explain(puzzle, :unknown(:stopped(0), :gave_up)).lines()[2..] == [
    "No numbering was found in fractions, or modulo a prime or a power of one up to 32.",
    `The hunt for an "at most" numbering gave up, as the board is large.`,
    "The search stopped after 0 steps. To go on longer, raise --steps.",
  ]
}

test "a large count of placements is exact" {
  puzzle = reader.read(rectangle(25, 25) + "piece domino\n##")
  expect explain(puzzle, solve_in(puzzle, 0)).contains(" in all 1,200 placements.")
  expect list_placements(puzzle, solve_in(puzzle, 0)).count("  domino (") == 1200
}

test "the list has the flipped placements just when they're allowed" {
  (option, count) = each(("", 4), ("no-flips", 2), ("fixed", 1))
  puzzle = reader.read(rectangle(2, 3) + "piece L {option}\n###\n#")
  listed = list_placements(puzzle, solve_in(puzzle, 10))
  expect listed.count("  L (") == count
  expect listed.contains("  L (1,1) (1,2) (1,3) (2,1):")
  expect listed.contains("  L (1,1) (1,2) (1,3) (2,3):") == (option == "")
}

test "twelve pieces with one initial are numbered from 1 to 12" {
  var text = rectangle(6, 10)
  for index, drawing in samples.pentominoes { text.add("piece p{index} x1\n{drawing}\n") }
  puzzle = reader.read(text)
  printed = explain(puzzle, solve_in(puzzle, 1_000_000))
  check_printed_tiling(puzzle, printed)
  expect puzzle.pieces.map(piece => mark_of(piece, printed)) == List.filled_by(12, n => "{n + 1}")
}

test "the key gives each piece's copies and mark, even if its name is a number" {
  pieces = "piece 2 x1\n#\npiece 22 x2\n#.#\npiece 3 x1\n##\npiece unused\n##\n##"
  puzzle = reader.read(rectangle(1, 7) + pieces)
  printed = explain(puzzle, solve_in(puzzle, 100))
  check_printed_tiling(puzzle, printed)
  expect printed.lines().last_items(4) == [
    "  2: 1 copy, marked 1",
    "  22: 2 copies, marked 2, with the copy's number on each part",
    "  3: 1 copy",
    "  unused: 0 copies, marked 4",
  ]
}

test "only a piece in separate parts has its copies numbered" {
  (drawing, is_numbered) = each(
    ("###\n#.#", false),
    ("#.#\n###", false),
    (".#\n##", false),
    ("#.\n.#", true),
    ("##.#", true),
  )
  puzzle = reader.read("board\n{drawing}\npiece A\n{drawing}")
  expect explain(puzzle, solve_in(puzzle, 10)).contains("A/1") == is_numbered
}
