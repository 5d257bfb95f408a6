// A numbering of the board's squares, and the check that it rules out every tiling.
part proofs/numbering

import big { Integer }
import ./placements { Placement, is_legal, lie_alike, squares_under }
import ./puzzle { Puzzle, Square, Supply }
import ./supply { count_for, has_none_to_spare, needs_every_copy, uses_every_copy }
import ./tiling { all_covered, is_tiling }

pub type Modulus = Int where it >= 2

// How what a piece covers has to compare with its share.
pub type Kind = exact | modulo(Modulus) | at_most

pub data Numbering {
  weights: Map<Square, Integer>,
  // What each piece covers, or covers at most, wherever it lies. `may_have_share` says which pieces
  // may have a share other than zero.
  shares: List<Integer>,
  kind: Kind,
}

pub spec fn weight(numbering: Numbering, square: Square) -> Int {
  if numbering.weights.get(square) is some(number) { number.value() } else { 0 }
}

pub spec fn share(numbering: Numbering, piece: Int) -> Int {
  if numbering.shares.get(piece) is some(number) { number.value() } else { 0 }
}

pub spec fn sum_over(numbering: Numbering, squares: [Square]) -> Int {
  squares.sum(square => weight(numbering, square))
}

// An unused copy covers zero. So an "up to" piece's count times its share can only be an upper
// limit, and only if the share isn't negative. Any other kind of numbering may give it a share only
// if no copy can be left out.
pub spec fn may_have_share(puzzle: Puzzle, supply: Supply, kind: Kind, amount: Int) -> Bool {
  match supply {
    :unlimited => amount == 0
    :exactly(_) => true
    :up_to(_) => if kind is :at_most {
      amount >= 0
    } else {
      amount == 0 or has_none_to_spare(puzzle)
    }
  }
}

// What the copies of the first `pieces` pieces add up to, leaving out those with no count.
pub spec fn counted_shares(puzzle: Puzzle, numbering: Numbering, pieces: Int) -> Int {
  if pieces <= 0 { return 0 }
  copies = count_for(puzzle, pieces - 1)
  counted_shares(puzzle, numbering, pieces - 1) + copies * share(numbering, pieces - 1)
}

// Says whether pieces may cover `excess` more than their shares.
pub spec fn is_allowed(kind: Kind, excess: Int) -> Bool {
  match kind {
    :exact => excess == 0
    :modulo(divisor) => excess.floor_mod(divisor) == 0
    :at_most => excess <= 0
  }
}

pub spec fn covers_its_share(puzzle: Puzzle, numbering: Numbering, placement: Placement) -> Bool {
  covered = sum_over(numbering, squares_under(puzzle, placement))
  is_allowed(numbering.kind, covered - share(numbering, placement.piece))
}

// This is the argument that a reader is asked to check.
pub spec fn is_proof(puzzle: Puzzle, numbering: Numbering) -> Bool {
  total = sum_over(numbering, puzzle.board.keys())
  numbering.shares.size == puzzle.pieces.size
    and (every square in puzzle.board { numbering.weights.has(square) })
    and (every index, piece in puzzle.pieces {
      may_have_share(puzzle, piece.supply, numbering.kind, share(numbering, index))
    })
    and (every placement: Placement {
      if is_legal(puzzle, placement) { covers_its_share(puzzle, numbering, placement) }
    })
    and not is_allowed(
      numbering.kind,
      total - counted_shares(puzzle, numbering, puzzle.pieces.size),
    )
}

pub proof fn rules_out_tilings(puzzle: Puzzle, numbering: Numbering, tiles: [Placement]) {
  require is_proof(puzzle, numbering)
  claim not is_tiling(puzzle, tiles)

  if is_tiling(puzzle, tiles) {
    tiles_add_up(puzzle, numbering, tiles)
    tiling_covers_total(puzzle, numbering, tiles)
    shares_by_piece(puzzle, numbering, tiles, puzzle.pieces.size)
  }
}

// What a reader of an "at most" proof relies on, in plain comparisons. No other proof needs
// this. It's here to fail if `is_allowed`, `covers_its_share` or `is_proof` is ever weakened.
pub proof fn keeps_to_its_limits(puzzle: Puzzle, numbering: Numbering, placement: Placement) {
  require is_proof(puzzle, numbering), numbering.kind is :at_most
  claim if is_legal(puzzle, placement) {
    sum_over(numbering, squares_under(puzzle, placement)) <= share(numbering, placement.piece)
  }

  claim sum_over(numbering, puzzle.board.keys())
    > counted_shares(puzzle, numbering, puzzle.pieces.size)
}

pub fn Numbering.sum(self, squares: [Square]) -> Integer {
  claim result.value() == sum_over(self, squares)

  var total = Integer.from_int(0)
  for at, square in squares {
    invariant total.value() == sum_over(self, squares[..at])

    total = total.add(@weights.get(square) else panic("every square has a number"))
  }

  total
}

// Returns what all the pieces of any tiling would cover between them, or cover at most.
pub fn Numbering.pieces_total(self, puzzle: Puzzle) -> Integer {
  require @shares.size == puzzle.pieces.size
  claim result.value() == counted_shares(puzzle, self, puzzle.pieces.size)

  var total = Integer.from_int(0)
  for index, piece in puzzle.pieces {
    if piece.supply.count() is some(copies) { total = total.add(@shares[index].mul_int(copies)) }
  }

  total
}

pub fn Numbering.modulus(self) -> Modulus? {
  if @kind is :modulo(modulus) { modulus } else { none }
}

// Returns the remainder by the modulus, or the number itself if there's none.
pub fn Numbering.reduce(self, number: Integer) -> Integer {
  claim result.value()
    == if @kind is :modulo(divisor) { number.value().floor_mod(divisor) } else { number.value() }

  divisor = @modulus() else return number
  (number.div_rem_floor(Integer.from_int(divisor)) else panic("a modulus isn't zero")).remainder
}

// Returns how much more the board totals than the pieces can cover.
pub fn Numbering.excess(self, puzzle: Puzzle) -> Integer {
  require @shares.size == puzzle.pieces.size

  @reduce(@sum(puzzle.board.keys()).sub(@pieces_total(puzzle)))
}

// Says whether the proof counts on a tiling to use all of some "up to" piece's copies.
pub fn Numbering.relies_on_every_copy(self, puzzle: Puzzle) -> Bool {
  require @shares.size == puzzle.pieces.size
  claim if result and is_proof(puzzle, self) { has_none_to_spare(puzzle) }

  if @kind is :at_most { return false }
  for index, piece in puzzle.pieces {
    if piece.supply is :up_to(_) and not @shares[index].is_zero() { return true }
  }

  false
}

fn Numbering.allows(self, excess: Integer) -> Bool {
  claim result == is_allowed(@kind, excess.value())

  if @kind is :at_most { excess.sign() <= 0 } else { @reduce(excess).is_zero() }
}

fn Numbering.accepts_share(self, puzzle: Puzzle, supply: Supply, amount: Integer) -> Bool {
  claim result == may_have_share(puzzle, supply, @kind, amount.value())

  match supply {
    :exactly(_) => true
    :up_to(_) if @kind is :at_most => amount.sign() >= 0
    :up_to(_) => amount.is_zero() or needs_every_copy(puzzle)
    :unlimited => amount.is_zero()
  }
}

fn Numbering.holds_for(self, puzzle: Puzzle, placement: Placement) -> Bool {
  require placement.piece < @shares.size
  claim result == covers_its_share(puzzle, self, placement)

  @allows(@sum(placement.squares(puzzle)).sub(@shares[placement.piece]))
}

pub fn Numbering.check(self, puzzle: Puzzle) -> Bool {
  claim result == is_proof(puzzle, self)

  if @shares.size != puzzle.pieces.size { return false }
  if not puzzle.board.all(square => @weights.has(square)) { return false }
  for index, piece in puzzle.pieces {
    if not @accepts_share(puzzle, piece.supply, @shares[index]) { return false }
  }

  listed = placements.distinct(puzzle)
  for placement in listed {
    if not @holds_for(puzzle, placement) { return false }
  }

  prove every placement: Placement {
    if is_legal(puzzle, placement) { covers_its_share(puzzle, self, placement) }
  } by {
    holds_like_listed(puzzle, self, listed, placement)
  }

  not @allows(@excess(puzzle))
}
