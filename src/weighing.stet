// Looks for a numbering that rules out every tiling, and prefers one that's easy to read.
import big { Integer }
import ./equations { Shortened, System }
import ./exact { Remainders }
import ./modular
import ./numbering { Kind, Modulus, Numbering }
import ./placements { Placement }
import ./puzzle { Puzzle }
import ./supply

// Returns a numbering that needs no equations. One of these is preferred to any other.
pub fn at_a_glance(puzzle: Puzzle, placements: [Placement]) -> Numbering? {
  by_area_remainder(puzzle) else by_unreached_square(puzzle, placements)
}

pub fn by_solving(puzzle: Puzzle, placements: [Placement]) -> Numbering? {
  // It's simpler for every piece to cover zero, so the counts are a last resort. Copies that may be
  // left out have to cover zero, so "up to" counts are only any use if every copy is needed.
  if by_equations(puzzle, placements, counted: []) is some(numbering) { return numbering }
  counted = counted_pieces(puzzle)
  required = counted.filter(each => each.is_exact)
  if not required.is_empty() and by_equations(puzzle, placements, required) is some(numbering) {
    return numbering
  }

  if required.size == counted.size or not supply.needs_every_copy(puzzle) { return none }
  by_equations(puzzle, placements, counted)
}

// Numbers every square 1, modulo a number that divides the size of each piece with no exact count.
fn by_area_remainder(puzzle: Puzzle) -> Numbering? {
  var common = 0
  for piece in puzzle.pieces {
    if piece.supply is not :exactly(_) { common = common.gcd(piece.shape.size) }
  }

  if common == 1 { return none }
  sizes = puzzle.pieces.map(piece => if common == 0 {
    piece.shape.size
  } else {
    piece.shape.size % common
  })

  numbering = Numbering {
    weights: Map.of(puzzle.board.keys(), square => (square, Integer.from_int(1))),
    shares: sizes.map(size => Integer.from_int(size)),
    kind: if Modulus.of(common) is some(modulus) { :modulo(modulus) } else { :exact },
  }

  if numbering.excess(puzzle).is_zero() { none } else { numbering }
}

// Gives 1 to the first square that no placement covers, and 0 to the rest. The equations would lead
// to the same numbering, but with large pieces that can take minutes.
fn by_unreached_square(puzzle: Puzzle, placements: [Placement]) -> Numbering? {
  var is_reached = List.filled(puzzle.board.size, false)
  for placement in placements {
    for position in placement.positions(puzzle) { is_reached[position] = true }
  }

  unreached = try is_reached.find(false)
  values = List.filled_by(puzzle.board.size, at => Integer.from_int(Int(at == unreached)))
  numbering_from(puzzle, counted: [], values, :exact)
}

// A piece whose share is solved for. Any other piece has to cover zero.
pub data Counted { piece: Size, copies: Int, is_exact: Bool }

pub fn counted_pieces(puzzle: Puzzle) -> List<Counted> {
  var counted = List<Counted>()
  for piece, details in puzzle.pieces {
    copies = details.supply.count() else continue
    counted.push(Counted { piece, copies, is_exact: details.supply is :exactly(_) })
  }

  counted
}

fn by_equations(puzzle: Puzzle, placements: [Placement], counted: [Counted]) -> Numbering? {
  system = Shortened(equations_for(puzzle, placements, counted))
  remainders = Remainders(system)
  var found: Numbering? = none
  if modular.solve(system) is some((modulus, solution)) {
    values = solution.map(value => Integer.from_int(value))
    found = numbering_from(puzzle, counted, values, :modulo(modulus))

    // The one with fewer different weights is printed, and a tie goes to the exact one.
    rival = remainders.preview() else return found
    if Set.of(solution[counted.size..]).size < Set.of(rival[counted.size..]).size { return found }
  }

  values = remainders.solve() else return found
  numbering = numbering_from(puzzle, counted, values, :exact)
  if not numbering.excess(puzzle).negative { return numbering }
  numbering_from(puzzle, counted, values.map(value => value.neg()), :exact)
}

// The unknowns are minus the share of each counted piece, and then the weight of each square.
// There's one equation for each placement, in order.
pub fn equations_for(puzzle: Puzzle, placements: [Placement], counted: [Counted]) -> System {
  equations = placements.map(placement => {
    var unknowns = placement.positions(puzzle).map(position => Size(counted.size + position))
    if counted.find_where(each => each.piece == placement.piece) is some(at) { unknowns.push(at) }
    unknowns.sorted()
  })

  System {
    equations,
    multiplicities: counted.map(each => each.copies) + List.filled(puzzle.board.size, 1),
  }
}

fn numbering_from(puzzle: Puzzle, counted: [Counted], values: [Integer], kind: Kind) -> Numbering {
  shares = List.filled(puzzle.pieces.size, Integer.from_int(0))
  var numbering = Numbering { weights: Map(), shares, kind }
  for at, each in counted {
    numbering.shares[each.piece] = numbering.reduce(values[at].neg())
  }

  for at, square in puzzle.board.keys() { numbering.weights[square] = values[counted.size + at] }
  numbering
}
