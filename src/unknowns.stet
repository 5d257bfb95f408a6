// What a numbering is solved for. Only this module knows which unknown stands for what.
//
// First comes one for each counted piece whose share is solved for, and then one for the weight of
// each square, in reading order. A piece's unknown is minus its share, so that a placement covers
// its share just when its piece's and its squares' unknowns add up to zero.
//
// The solver and the rounding go through the unknowns by position, so another order would change
// which numbering is printed.
import big { Integer }
import ./equations { System }
import ./placements { Placement }
import ./puzzle { Piece, Puzzle }

pub type Unknowns { counted: List<Counted> }
data Counted { piece: Size, copies: Int, role: Role }

// What an unknown stands for. A piece's role says which kind of count it has.
pub type Role = square | exact_piece | up_to_piece

// A counted piece gets an unknown if `has_share` says so. Any other piece has to cover zero.
pub fn Unknowns.new(puzzle: Puzzle, has_share: fn(Piece) -> Bool) -> Unknowns {
  var counted = List<Counted>()
  for index, piece in puzzle.pieces {
    copies = piece.supply.count() else continue
    role: Role = if piece.supply is :exactly(_) { :exact_piece } else { :up_to_piece }
    if has_share(piece) { counted.push(Counted { piece: index, copies, role }) }
  }

  Unknowns { counted }
}

pub fn Unknowns.role(self, unknown: Size) -> Role { @counted.get(unknown)?.role else :square }

// Of something for each unknown, returns the squares' part, in reading order.
pub fn Unknowns.for_squares<T>(self, values: [T]) -> [T] { values[@counted.size..] }

// Of a value for each unknown, returns each piece's share.
pub fn Unknowns.shares(self, puzzle: Puzzle, values: [Integer]) -> List<Integer> {
  var shares = List.filled(puzzle.pieces.size, Integer.from_int(0))
  for at, each in @counted { shares[each.piece] = values[at].neg() }
  shares
}

// Returns one equation for each placement, in order. The system's total is how much more the board
// has than the pieces' shares.
pub fn Unknowns.equations(self, puzzle: Puzzle, placements: [Placement]) -> System {
  equations = placements.map(placement => {
    var equation = placement.positions(puzzle).map(position => Size(@counted.size + position))
    if @counted.find_where(each => each.piece == placement.piece) is some(at) { equation.push(at) }
    equation.sorted()
  })

  System {
    equations,
    multiplicities: @counted.map(each => each.copies) + List.filled(puzzle.board.size, 1),
  }
}

// What an "at most" numbering has to meet: no equation's unknowns add up to more than zero, no "up
// to" piece's unknown is positive, and the total is.
pub type Inequalities { pub readonly unknowns: Unknowns, pub readonly system: System }

pub fn Inequalities.new(
  puzzle: Puzzle,
  placements: [Placement],
  take unknowns: Unknowns,
) -> Inequalities {
  Inequalities { system: unknowns.equations(puzzle, placements), unknowns }
}
