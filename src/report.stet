// Puts an answer into words.
import big { Integer }
import ./answer { Answer, is_right }
import ./drawing { Tile }
import ./hunt
import ./modular
import ./numbering { Numbering }
import ./placements { Placement }
import ./puzzle { Piece, Puzzle, Shape, Square }
import ./search

pub fn explain(puzzle: Puzzle, answer: Answer) -> Text {
  proved require is_right(puzzle, answer)
  claim result.starts_with("Impossible.") == (answer is :impossible(_))
  claim result.starts_with("Possible.") == (answer is :tiled(_))
  claim result.starts_with("Unknown.") == (answer is :unknown(_, _))

  match answer {
    :impossible(numbering) => explain_proof(puzzle, numbering)
    :tiled(tiles) => explain_tiling(puzzle, tiles)
    :unknown(search_miss, hunt_miss) => explain_unknown(search_miss, hunt_miss)
  }
}

fn explain_proof(puzzle: Puzzle, numbering: Numbering) -> Text {
  claim result.starts_with("Impossible.")

  var text = "Impossible. Number the squares like this:\n\n"
  text.add(drawing.numbered(puzzle.board, numbering.weights))
  text.add("\nWherever a piece lies, add up the numbers under it{modulo(numbering)}:\n")
  listed = placements.distinct(puzzle)
  for index, piece in puzzle.pieces {
    share = numbering.shares[index]
    covers = match listed.count(placement => placement.piece == index) {
      0 => "fits nowhere, so it may as well count as {share}"
      1 => "covers {at_most(numbering)}{share} in its only placement"
      count => "covers {at_most(numbering)}{share} in all {count.with_commas()} placements"
    }

    text.add("  {piece.name} ({rules(piece)}) {covers}.\n")
  }

  text.add("\n")
  if numbering.relies_on_every_copy(puzzle) {
    squares = puzzle.board.size.with_noun("square", "squares")
    text.add("Every copy is needed, since the pieces and the board both have {squares}.\n")
  }

  board_total = numbering.sum(puzzle.board.keys())
  text.add("So the pieces of any tiling would total {at_most(numbering)}")
  text.add("{pieces_total(puzzle, numbering)}.\n")
  text + "But the board totals {with_remainder(numbering, board_total)}.\n"
}

fn rules(piece: Piece) -> Text {
  supply = match piece.supply {
    :unlimited => "any number"
    :exactly(copies) => "exactly {copies}"
    :up_to(copies) => "up to {copies}"
  }

  "{supply}, {piece.moves.description}"
}

fn at_most(numbering: Numbering) -> Str {
  if numbering.kind is :at_most { "at most " } else { "" }
}

fn modulo(numbering: Numbering) -> Text {
  if numbering.modulus() is some(modulus) { " modulo {modulus}" } else { "" }
}

fn with_remainder(numbering: Numbering, number: Integer) -> Text {
  remainder = numbering.reduce(number)
  shown = if remainder == number { "{number}" } else { "{number}, which is {remainder}" }
  shown + modulo(numbering)
}

// Shows the working, if any piece covers more or less than zero.
fn pieces_total(puzzle: Puzzle, numbering: Numbering) -> Text {
  var terms = List<Text>()
  for index, piece in puzzle.pieces {
    share = numbering.shares[index]
    if piece.supply.count() is some(copies) and not share.is_zero() {
      terms.push("{copies} × {share}")
    }
  }

  total = with_remainder(numbering, numbering.pieces_total(puzzle))
  if terms.is_empty() { total } else { "{terms.join(" + ")} = {total}" }
}

fn explain_tiling(puzzle: Puzzle, tiles: [Placement]) -> Text {
  claim result.starts_with("Possible.")

  labels = labels_for(puzzle.pieces)
  var drawn = List<Tile>(), key = ""
  for index, piece in puzzle.pieces {
    // An outline can't show which separate parts belong together, so such copies are numbered.
    is_numbered = not is_connected(piece.shape)
    copies = tiles.filter(tile => tile.piece == index)
    for at, tile in copies {
      label = if is_numbered { "{labels[index]}/{at + 1}" } else { labels[index] }
      drawn.push(Tile { squares: tile.squares(puzzle), label })
    }

    key.add("  {piece.name}: {copies.size.with_noun("copy", "copies")}")
    if labels[index] != piece.name { key.add(", marked {labels[index]}") }
    key.add(if is_numbered { ", with the copy's number on each part\n" } else { "\n" })
  }

  "Possible. Here is a tiling:\n\n{drawing.outlined(puzzle.board, drawn)}\n{key}"
}

fn is_connected(shape: Shape) -> Bool {
  var unreached = Set.of(shape[1..]), frontier: List<Square> = [shape[0]]
  while frontier.pop() is some((row, column)) {
    for next in [(row - 1, column), (row + 1, column), (row, column - 1), (row, column + 1)] {
      if unreached.swap_remove(next) { frontier.push(next) }
    }
  }

  unreached.is_empty()
}

// Pieces go by their initials, or are numbered if those don't tell them apart.
fn labels_for(pieces: [Piece]) -> List<Text> {
  claim result.size == pieces.size
  claim every later in 0..pieces.size {
    every earlier in 0..later { result[earlier] != result[later] }
  }

  initials: List<Text> = pieces.map(piece => piece.name.first_bytes(1))
  if Set.of(initials).size == pieces.size { return initials }
  List.filled_by(pieces.size, index => "{index + 1}")
}

fn explain_unknown(search_miss: search.Miss, hunt_miss: hunt.Miss) -> Text {
  claim result.starts_with("Unknown.")

  hunt_line = match hunt_miss {
    :not_found => `No "at most" numbering was found either.`
    :gave_up => `The hunt for an "at most" numbering gave up, as the board is large.`
  }

  search_line = match search_miss {
    :exhausted =>
      "The search ran out of things to try, but that's no reason that readers can check."
    :stopped(steps) =>
      "The search stopped after {steps.with_noun("step", "steps")}. To go on longer, raise --steps."
  }

  largest = modular.moduli[modular.moduli.size - 1]
  """
    Unknown. Neither a proof nor a tiling was found.

    No numbering was found in fractions, or modulo a prime or a power of one up to {largest}.
    {hunt_line}
    {search_line}

    """
}

// Lists the squares under every placement, with the sum that a reader should get if there's a
// proof.
pub fn list_placements(puzzle: Puzzle, answer: Answer) -> Text {
  proved require is_right(puzzle, answer)

  var text = "\nEvery placement, as (row,column) from 1 at the top left:\n"
  for placement in placements.distinct(puzzle) {
    squares = placement.squares(puzzle).sorted()
    text.add("  {puzzle.pieces[placement.piece].name}")
    for (row, column) in squares { text.add(" ({row + 1},{column + 1})") }
    if answer is :impossible(numbering) {
      terms = squares.map(square => "{numbering.sum([square])}").join(" + ")
      text.add(": {terms} = {with_remainder(numbering, numbering.sum(squares))}")
    }

    text.add("\n")
  }

  text
}
