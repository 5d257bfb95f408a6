// Hunts for a numbering under which each piece covers at most so much.
import big { Integer }
import ./cover { Cover, Pile }
import ./fractions
import ./numbering { Numbering }
import ./placements { Placement }
import ./puzzle { Puzzle }
import ./rounding
import ./simplex { Column, Entry, Program }
import ./supply
import ./unknowns { Inequalities, Unknowns }
import ./work { Budget }

// Only a cover shows that there's no numbering. A miss rests on an estimate at best.
pub type Outcome = found(Numbering) | ruled_out(Cover) | missed(Miss)
pub type Miss = rounding.Miss

// On a board of up to this many squares, the hunt is exact, and never gives up.
const small_board = 150

// On a larger board it may make this many additions, which takes up to six seconds or so.
const max_additions = 8_000_000_000

// If the plainest numbering goes beyond this, some work is spent on looking for smaller numbers.
const easy_number = 20
const additions_for_smaller = 1_000_000_000

// Each exactly counted piece has to fit somewhere, or it has no limit. If one doesn't, there's an
// exact numbering.
pub fn find_numbering(puzzle: Puzzle, placements: [Placement]) -> Outcome {
  claim if puzzle.board.size <= small_board { result is :found(_) | :ruled_out(_) }

  if by_area_bounds(puzzle, placements) is some(numbering) { return :found(numbering) }
  if puzzle.board.size > small_board {
    return on_large_board(puzzle, placements, Budget(max_additions))
  }

  inequalities = Inequalities(puzzle, placements, Unknowns(puzzle, _ => true))
  match simplex.solve(program_for(inequalities)) {
    :prices(prices) => {
      values = prices.chunks(2).map(pair => pair[0].sub(pair[1]))
      weights = inequalities.unknowns.for_squares(values)
      :found(made_smaller(puzzle, placements, with_limits(puzzle, placements, weights)))
    }
    :unbounded(amounts) => :ruled_out(cover_from(placements, amounts))
  }
}

fn made_smaller(puzzle: Puzzle, placements: [Placement], take plainest: Numbering) -> Numbering {
  if largest_number(plainest).compare(Integer.from_int(easy_number)) <= 0 { return plainest }
  :found(rounded) =
    by_rounding(puzzle, placements, Budget(additions_for_smaller)) else return plainest
  if largest_number(rounded).compare(largest_number(plainest)) < 0 { rounded } else { plainest }
}

fn largest_number(numbering: Numbering) -> Integer {
  var largest = Integer.from_int(0)
  for _, weight in numbering.weights {
    if weight.abs().compare(largest) > 0 { largest = weight.abs() }
  }

  largest
}

fn on_large_board(puzzle: Puzzle, placements: [Placement], take budget: Budget) -> Outcome {
  // Setting up, and checking and printing a proof, all go through each piece in up to eight poses
  // on every square. On a huge board, that alone would take too long.
  for piece in puzzle.pieces {
    budget.spend(1000 * puzzle.board.size * (piece.shape.size + 1)) catch _ {
      return :missed(:gave_up)
    }
  }

  by_rounding(puzzle, placements, budget)
}

// Numbers every square 1 if the whole supply is smaller than the board, or -1 if the exactly
// counted pieces alone are larger.
fn by_area_bounds(puzzle: Puzzle, placements: [Placement]) -> Numbering? {
  is_short = supply.falls_short(puzzle, puzzle.pieces)
  if not is_short and supply.spare_area(puzzle) is not none { return none }
  weight = Integer.from_int(if is_short { 1 } else { -1 })

  // A piece covers the same wherever it lies, so one of its placements shows its limit.
  one_of_each = placements.chunks_by(placement => placement.piece).map(run => run[0])
  with_limits(puzzle, one_of_each, List.filled(puzzle.board.size, weight))
}

fn by_rounding(puzzle: Puzzle, placements: [Placement], take budget: Budget) -> Outcome {
  // An "up to" count that's enough for the whole board rules nothing out, and could overflow a sum.
  unknowns =
    Unknowns(puzzle, piece => piece.supply is :exactly(_) or supply.falls_short(puzzle, [piece]))
  match rounding.find_weights(Inequalities(puzzle, placements, unknowns), budget) {
    :found(weights) =>
      :found(with_limits(puzzle, placements, weights.map(n => Integer.from_int(n))))
    :missed(why) => :missed(why)
  }
}

// The last amount is the board's, and the others are the placements'.
fn cover_from(placements: [Placement], amounts: [Integer]) -> Cover {
  piles =
    List.filled_by(placements.size, at => Pile { placement: placements[at], height: amounts[at] })
  Cover { piles: piles.filter(pile => not pile.height.is_zero()), depth: amounts[placements.size] }
}

// The program asks how often the board can be covered with fractions of placements, if each square
// may be out by 1 and the counts may not. Each unknown has a row for too little and one for too
// much, and the difference between their prices is its value. The prices say that no placement
// covers more than its limit, and that the lead is at least 1. Their cost is then the sum of the
// weights, ignoring signs.
//
// An "up to" piece can't be used too little, so that row is left empty. Its price is then zero, and
// the piece's limit isn't negative.
fn program_for(inequalities: Inequalities) -> Program {
  Inequalities { unknowns, system } = inequalities
  board = List.filled_by(
    system.multiplicities.size,
    at => entries(unknowns, at, system.multiplicities[at]),
  )
  columns = system.equations.map(equation => Column {
    gain: 0,
    entries: equation.flat_map(unknown => entries(unknowns, unknown, -1)),
  })

  Program {
    columns: columns + [Column { gain: 1, entries: board.flat_map(pair => pair) }],
    limits: List.filled_by(2 * board.size, row => Size(Int(unknowns.role(row / 2) is :square))),
  }
}

fn entries(unknowns: Unknowns, unknown: Size, factor: Int) -> List<Entry> {
  too_much = Entry { row: 2 * unknown + 1, factor: -factor }
  if unknowns.role(unknown) is :up_to_piece { return [too_much] }
  [Entry { row: 2 * unknown, factor }, too_much]
}

// Takes any common factor out of the weights, and gives each counted piece the most that it covers.
// For an "up to" piece, that includes the 0 that an unused copy covers.
fn with_limits(puzzle: Puzzle, placements: [Placement], weights: [Integer]) -> Numbering {
  var numbering = Numbering { weights: Map(), shares: [], kind: :at_most }
  numbering.weights.reserve(weights.size)
  for at, weight in take fractions.without_common_factor(weights) {
    numbering.weights[puzzle.board.key_at(at)] = weight
  }

  var limits: List<Integer?> = puzzle.pieces.map(piece => match piece.supply {
    :unlimited | :up_to(_) => Integer.from_int(0)
    :exactly(_) => none
  })

  for placement in placements {
    if puzzle.pieces[placement.piece].supply is :unlimited { continue }
    covered = numbering.sum(placement.squares(puzzle))
    if limits[placement.piece] is some(limit) and limit.compare(covered) >= 0 { continue }
    limits[placement.piece] = covered
  }

  numbering.shares = limits.map(limit => limit else panic("an exactly counted piece fits"))
  numbering
}
