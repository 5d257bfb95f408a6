// Looks for a numbering that rules out every tiling, and prefers one that's easy to read.
import big { Integer }
import ./equations { Shortened }
import ./exact { Remainders }
import ./modular
import ./numbering { Kind, Modulus, Numbering }
import ./placements { Placement }
import ./puzzle { Puzzle }
import ./supply
import ./unknowns { Unknowns }

// Returns a numbering that needs no equations. One of these is preferred to any other.
pub fn at_a_glance(puzzle: Puzzle, placements: [Placement]) -> Numbering? {
  by_area_remainder(puzzle) else by_unreached_square(puzzle, placements)
}

pub fn by_solving(puzzle: Puzzle, placements: [Placement]) -> Numbering? {
  // It's simpler for every piece to cover zero, so the counts are a last resort. Copies that may be
  // left out have to cover zero, so "up to" counts are only any use if every copy is needed.
  if by_equations(puzzle, placements, squares_only(puzzle)) is some(numbering) { return numbering }
  if puzzle.pieces.any(piece => piece.supply is :exactly(_)) {
    exact_counts = Unknowns(puzzle, piece => piece.supply is :exactly(_))
    if by_equations(puzzle, placements, exact_counts) is some(numbering) { return numbering }
  }

  has_up_to = puzzle.pieces.any(piece => piece.supply is :up_to(_))
  if not has_up_to or not supply.needs_every_copy(puzzle) { return none }
  by_equations(puzzle, placements, Unknowns(puzzle, _ => true))
}

fn squares_only(puzzle: Puzzle) -> Unknowns { Unknowns(puzzle, _ => false) }

// Numbers every square 1, modulo a number that divides the size of each piece with no exact count.
fn by_area_remainder(puzzle: Puzzle) -> Numbering? {
  var common = 0
  for piece in puzzle.pieces {
    if piece.supply is not :exactly(_) { common = common.gcd(piece.shape.size) }
  }

  if common == 1 { return none }
  sizes = puzzle.pieces.map(piece => if common == 0 {
    piece.shape.size
  } else {
    piece.shape.size % common
  })

  numbering = Numbering {
    weights: Map.of(puzzle.board.keys(), square => (square, Integer.from_int(1))),
    shares: sizes.map(size => Integer.from_int(size)),
    kind: if Modulus.of(common) is some(modulus) { :modulo(modulus) } else { :exact },
  }

  if numbering.excess(puzzle).is_zero() { none } else { numbering }
}

// Gives 1 to the first square that no placement covers, and 0 to the rest. The equations would lead
// to the same numbering, but with large pieces that can take minutes.
fn by_unreached_square(puzzle: Puzzle, placements: [Placement]) -> Numbering? {
  var is_reached = List.filled(puzzle.board.size, false)
  for placement in placements {
    for position in placement.positions(puzzle) { is_reached[position] = true }
  }

  unreached = try is_reached.find(false)
  values = List.filled_by(puzzle.board.size, at => Integer.from_int(Int(at == unreached)))
  numbering_from(puzzle, squares_only(puzzle), values, :exact)
}

// If there's both an exact numbering and a modular one, the one with fewer different weights is
// printed, and a tie goes to the exact one.
fn by_equations(puzzle: Puzzle, placements: [Placement], unknowns: Unknowns) -> Numbering? {
  system = Shortened(unknowns.equations(puzzle, placements))
  remainders = Remainders(system)
  (modulus, solution) =
    modular.solve(system) else return exact_numbering(puzzle, unknowns, remainders)
  if is_exact_as_plain(unknowns, remainders, solution)
      and exact_numbering(puzzle, unknowns, remainders) is some(numbering) {
    return numbering
  }

  numbering_from(puzzle, unknowns, solution.map(value => Integer.from_int(value)), :modulo(modulus))
}

// Says whether there's an exact solution with no more different weights than a modular one has. It
// goes by a preview, since solving exactly can take minutes, and is wasted if that solution loses.
fn is_exact_as_plain(unknowns: Unknowns, remainders: Remainders, modular_values: [Int]) -> Bool {
  preview = remainders.preview() else return false
  Set.of(unknowns.for_squares(preview)).size <= Set.of(unknowns.for_squares(modular_values)).size
}

// The sign is chosen so that the board totals more than the pieces.
fn exact_numbering(puzzle: Puzzle, unknowns: Unknowns, remainders: Remainders) -> Numbering? {
  values = try remainders.solve()
  numbering = numbering_from(puzzle, unknowns, values, :exact)
  if not numbering.excess(puzzle).negative { return numbering }
  numbering_from(puzzle, unknowns, values.map(value => value.neg()), :exact)
}

fn numbering_from(puzzle: Puzzle, unknowns: Unknowns, values: [Integer], kind: Kind) -> Numbering {
  var numbering = Numbering { weights: Map(), shares: [], kind }
  numbering.shares = unknowns.shares(puzzle, values).map(share => numbering.reduce(share))
  weights = unknowns.for_squares(values)
  for at, square in puzzle.board.keys() { numbering.weights[square] = weights[at] }
  numbering
}
