// A slow, obvious model of the rules that shares no code with the program. It turns and flips a
// piece as a picture, and slides it over the board.
import ./puzzle { Copies, Piece, Puzzle, Square, Supply }

// Returns the copies that every tiling has to use.
pub fn required(piece: Piece) -> Int {
  if piece.supply is :exactly(copies) { copies } else { 0 }
}

pub fn may_use(piece: Piece, used: Int) -> Bool {
  if piece.supply is :exactly(copies) | :up_to(copies) and used > copies { return false }
  used >= required(piece)
}

pub fn needs_every_copy(puzzle: Puzzle) -> Bool {
  var area = 0
  for piece in puzzle.pieces {
    :exactly(copies) | :up_to(copies) = piece.supply else return false
    area += copies * piece.shape.size
  }

  area == puzzle.board.size
}

// Returns the puzzle with another supply in place of each "up to" count.
pub fn replacing_up_to(take puzzle: Puzzle, supply: fn(Copies) -> Supply) -> Puzzle {
  for edit piece in puzzle.pieces {
    if piece.supply is :up_to(copies) { piece.supply = supply(copies) }
  }

  puzzle
}

// Returns the number that every square gets if counting squares is an "at most" proof.
pub fn number_by_area(puzzle: Puzzle) -> Int? {
  var least = 0, most = 0
  for piece in puzzle.pieces {
    least += required(piece) * piece.shape.size
    copies = if piece.supply is :exactly(count) | :up_to(count) { count } else { puzzle.board.size }
    most += copies * piece.shape.size
  }

  if most < puzzle.board.size { 1 } else if least > puzzle.board.size { -1 } else { none }
}

fn pictures(piece: Piece) -> List<List<Square>> {
  var found: List<List<Square>> = [piece.shape]
  if piece.moves == :fixed { return found }
  for turn in 0..3 {
    found.push(found[turn].map(((row, column)) => (9 - column, row)))
  }

  if piece.moves == :turns { return found }
  for turn in 0..4 {
    found.push(found[turn].map(((row, column)) => (column, row)))
  }

  found
}

// Returns each set of squares that a piece can cover, sorted. Neither the piece nor the board may
// be more than 10 squares across.
pub fn ways_to_lie(puzzle: Puzzle, piece: Piece) -> List<List<Square>> {
  var ways = Set<List<Square>>()
  for picture in pictures(piece) {
    for down in -9..=9 {
      for across in -9..=9 {
        if picture.all(((row, column)) => puzzle.board.has((row + down, column + across))) {
          ways.add(picture.map(((row, column)) => (row + down, column + across)).sorted())
        }
      }
    }
  }

  ways.keys().sorted()
}

// Says whether a piece that has to be used fits nowhere.
pub fn has_stranded_piece(puzzle: Puzzle) -> Bool {
  puzzle.pieces.any(piece => required(piece) > 0 and ways_to_lie(puzzle, piece).is_empty())
}

// The primes up to 32 and their powers. They're written out so that the program can't lose one.
pub const moduli: List<Int> = [2, 3, 4, 5, 7, 8, 9, 11, 13, 16, 17, 19, 23, 25, 27, 29, 31, 32]

// A prime this large stands for fractions. It would have to divide a minor of the matrix to differ.
pub const huge_prime = 2_147_483_647

fn subtract(edit row: List<Int>, times: Int, other: [Int], modulus: Int) {
  for at in 0..row.size { row[at] = (row[at] - times * other[at]).floor_mod(modulus) }
}

// Says whether multiples of the rows can add up to the target, for any modulus. Euclid's algorithm
// clears one column at a time, starting from a row that has just the modulus in that column.
pub fn is_combination(take target: List<Int>, take rows: List<List<Int>>, modulus: Int) -> Bool {
  for column in 0..target.size {
    var pivot = List.filled_by(target.size, at => if at == column { modulus } else { 0 })
    for edit row in rows {
      row[column] = row[column].floor_mod(modulus)
      while row[column] != 0 {
        times = pivot[column] / row[column]
        subtract(edit pivot, times, row, modulus)
        swap(edit pivot, edit row)
      }
    }

    if target[column] % pivot[column] != 0 { return false }
    times = target[column] / pivot[column]
    subtract(edit target, times, pivot, modulus)
  }

  true
}

// A numbering exists unless the board is a combination of placements, in the exact counts.
pub fn has_numbering(puzzle: Puzzle, modulus: Int) -> Bool {
  squares = puzzle.board.keys()
  var rows = List<List<Int>>()
  for index, piece in puzzle.pieces {
    uses_up = List.filled_by(puzzle.pieces.size, at => Int(at == index and required(piece) > 0))
    for way in ways_to_lie(puzzle, piece) { rows.push(squares.map(s => Int(way.has(s))) + uses_up) }
  }

  board = List.filled(squares.size, 1) + puzzle.pieces.map(piece => required(piece))
  not is_combination(board, rows, modulus)
}

// Tries every way of covering the first bare square.
fn can_finish(puzzle: Puzzle, ways: [List<List<Square>>], bare: [Square], used: [Int]) -> Bool {
  first = bare.first()
    else return List
      .filled_by(used.size, at => may_use(puzzle.pieces[at], used[at]))
      .all(is_fine => is_fine)

  for index, piece in puzzle.pieces {
    var now_used = copy used
    now_used[index] += 1
    for way in ways[index] {
      if not way.has(first) or not way.all(square => bare.has(square)) { continue }
      if can_finish(puzzle, ways, bare.filter(square => not way.has(square)), now_used) {
        return true
      }
    }
  }

  false
}

pub fn can_tile(puzzle: Puzzle) -> Bool {
  ways = puzzle.pieces.map(piece => ways_to_lie(puzzle, piece))
  can_finish(puzzle, ways, puzzle.board.keys(), List.filled(puzzle.pieces.size, 0))
}

// For each piece, returns where the squares of each way to lie come in the board's reading order.
pub fn positions_by_piece(puzzle: Puzzle) -> List<List<List<Int>>> {
  squares = puzzle.board.keys()
  puzzle.pieces.map(piece => ways_to_lie(puzzle, piece).map(way => {
    way.map(square => Int(squares.find(square) else panic("a square of the board")))
  }))
}

// Returns the board's lead under an "at most" numbering, or none if a piece with no count covers
// more than 0. An exactly counted piece has to fit somewhere.
pub fn lead(puzzle: Puzzle, ways: [List<List<Int>>], weights: [Int]) -> Int? {
  var ahead = weights.sum()
  for index, piece in puzzle.pieces {
    sums = ways[index].map(way => way.sum(position => weights[position]))
    if piece.supply is :exactly(copies) {
      ahead -= copies * (sums.max() else panic("the piece fits"))
    } else if piece.supply is :up_to(copies) {
      // The worst case is to use every copy or none.
      ahead -= max(copies * (sums.max() else 0), 0)
    } else if sums.any(sum => sum > 0) {
      return none
    }
  }

  ahead
}

// Lists all the weights that add up to at most `total`, ignoring their signs.
pub fn numberings_up_to(squares: Int, total: Int) -> List<List<Int>> {
  if squares == 0 { return [[]] }
  var found = List<List<Int>>()
  for last in -total..=total {
    for rest in numberings_up_to(squares - 1, total - last.abs()) { found.push(rest + [last]) }
  }

  found
}
