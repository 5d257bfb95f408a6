// What a puzzle is: a board, and the pieces that should cover it.

// A row and a column. Rows count downward.
pub type Square = (Int, Int)

// What may be done to a piece, besides sliding it.
pub table Moves   | description: Str {
  turns_and_flips | "may be turned and flipped"
  turns           | "may be turned but not flipped"
  fixed           | "may not be turned or flipped"
}

pub type Shape = List<Square> where it.size > 0
pub type Copies = Int where it >= 1

// How many copies of a piece a tiling may use.
pub type Supply = unlimited | exactly(Copies) | up_to(Copies)

// Returns the most copies that a tiling may use, or none if there's no count.
pub fn Supply.count(self) -> Copies? {
  match self {
    :unlimited => none
    :exactly(copies) | :up_to(copies) => copies
  }
}

pub data Piece {
  name: Text,
  shape: Shape,
  moves: Moves = :turns_and_flips,
  supply: Supply = :unlimited,
}

pub data Puzzle { board: Set<Square>, pieces: List<Piece> }
