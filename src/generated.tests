// Small puzzles for the tests to generate. Each is written out as text, and then read.
import random
import ./puzzle { Moves, Puzzle, Supply }
import ./reader
import ./samples { count_option, moves_option }

pub type FewCopies = Int where 1 <= it <= 3
pub type Drawing = Int where 1 <= it < 64  // The bits are two rows of three squares.
pub type SmallSupply = unlimited | exactly(FewCopies) | up_to(FewCopies)
pub data SmallPiece { drawing: Drawing, moves: Moves, supply: SmallSupply }

// A board of up to three rows of four squares, and one or two pieces.
pub data SmallPuzzle { holes: [Hole?; 5], first: SmallPiece, second: SmallPiece? }
pub type Hole = Int where 0 <= it < 12

fn SmallPiece.text(self, name: Str) -> Text {
  supply: Supply = match @supply {
    :unlimited => :unlimited
    :exactly(copies) => :exactly(copies)
    :up_to(copies) => :up_to(copies)
  }

  var text = "piece {name}{count_option(supply)}{moves_option(@moves)}"
  for at in 0..6 {
    if at % 3 == 0 { text.add("\n") }
    text.add(if ((@drawing >> at) & 1) == 1 { "#" } else { "." })
  }

  text + "\n"
}

pub fn SmallPuzzle.text(self) -> Text {
  var text = "board"
  for at in 0..12 {
    if at % 4 == 0 { text.add("\n") }
    text.add(if @holes.any(hole => hole == at) { "." } else { "#" })
  }

  text.add("\n" + @first.text("A"))
  if @second is some(piece) { text.add(piece.text("B")) }
  text
}

pub fn SmallPuzzle.puzzle(self) -> Puzzle { reader.read(@text()) }

// Draws three counted pieces, and a board that has as many squares as they do, or nearly.
pub fn box_puzzle(seed: Int) -> Puzzle {
  var rng = random.new(seed), text = ""
  var squares = rng.choice([-1, 0, 0, 0, 1]) else panic("there's a choice")
  drawings: List<Text> = ["##", "###", "##\n#", "####", "##\n##", "###\n.#", ".##\n##", "###\n#"]
  for index, drawing in rng.sample(drawings, 3) {
    copies = 1 + rng.below(2)
    text.add("piece p{index} {if rng.chance(0.25) { "x" } else { "x<=" }}{copies}\n{drawing}\n")
    squares += copies * drawing.count("#")
  }

  width = 3 + rng.below(3)
  rows = ("#".repeat(width) + "\n").repeat(squares / width) + "#".repeat(squares % width)
  reader.read(text + "board\n" + rows)
}

// A board that's cut into up to six pieces, so it can always be tiled. Each cell says whose it is.
pub data CutPuzzle { cells: [[Owner?; 4]; 4], pieces: [CutPiece; 6], shares_initials: Bool }
pub data CutPiece { moves: Moves, count: CutCount }

pub table CutCount | supply: Supply {
  unlimited        | :unlimited
  one              | :exactly(1)
  up_to_one        | :up_to(1)
  up_to_two        | :up_to(2)
}

pub type Owner = Int where 0 <= it < 6

fn draw(is_square: fn(Int, Int) -> Bool) -> Text {
  var text = ""
  for row in 0..4 {
    for column in 0..4 {
      text.add(if is_square(row, column) { "#" } else { "." })
    }

    text.add("\n")
  }

  text
}

// Returns none if the board has no squares.
pub fn CutPuzzle.puzzle(self) -> Puzzle? {
  var text = ""
  for owner, piece in @pieces {
    if not @cells.any(row => row.any(cell => cell == owner)) { continue }
    name = if @shares_initials { "p{owner}" } else { "{"abcdef"[owner..owner + 1]}{owner}" }
    text.add("piece {name}{count_option(piece.count.supply)}{moves_option(piece.moves)}\n")

    // A piece is drawn in a pose that takes all of its moves to undo.
    text.add(match piece.moves {
      :turns_and_flips => draw((row, column) => @cells[column][row] == owner)
      :turns => draw((row, column) => @cells[column][3 - row] == owner)
      :fixed => draw((row, column) => @cells[row][column] == owner)
    })
  }

  if text.is_empty() { return none }
  reader.read(text + "board\n" + draw((row, column) => @cells[row][column] is not none))
}
