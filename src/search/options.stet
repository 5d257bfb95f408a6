// The placements, as the search sees them. They don't change during a search.
import ../placements { Placement }
import ../puzzle { Puzzle, Supply }
import ./option_set { OptionSet }

// A placement, whose squares are at the positions `anchor + offset` on the board. Neighbors mostly
// have the same offsets, and sharing them keeps large pieces in the processor's cache.
pub data Option { piece: Size, anchor: Size, offsets: Frozen<List<Int>> }

// Options go by their place in the list, which is the order that they're tried in.
pub type Options {
  pub readonly all: List<Option>,
  pub readonly placements: List<Placement>,  // One for each option.
  pub readonly by_square: List<OptionSet>,
  pub readonly by_piece: List<OptionSet>,
}

pub fn Options.new(puzzle: Puzzle, placements: [Placement]) -> Options {
  // Among pieces with the same kind of supply, larger ones are tried first.
  turns = puzzle.pieces.map(piece => (turn_for(piece.supply), -piece.shape.size))
  var options = Options {
    all: [],
    placements: placements.sorted_by(placement => turns[placement.piece]),
    by_square: List.filled(puzzle.board.size, OptionSet()),
    by_piece: List.filled(puzzle.pieces.size, OptionSet()),
  }

  for option, placement in options.placements {
    squares = placement.positions(puzzle)
    for square in squares { options.by_square[square].add(option) }
    options.by_piece[placement.piece].add(option)
    offsets = squares.map(square => square - squares[0])
    kept = if options.all.last() is some(last) and last.offsets[..] == offsets[..] {
      last.offsets
    } else {
      Frozen.of(offsets)
    }

    options.all.push(Option { piece: placement.piece, anchor: squares[0], offsets: kept })
  }

  options
}

// Exactly counted pieces are tried first, since they have to go somewhere. "Up to" pieces are kept
// for the squares that nothing else will cover.
table turn_for(supply: Supply) -> Int {
  :exactly(_) => 0
  :unlimited  => 1
  :up_to(_)   => 2
}
