// A bounded search for a tiling. It always covers the square with the fewest options next, and
// backs up at a dead end.
import ./placements { Placement }
import ./puzzle { Puzzle, Supply }

// `stopped` has the steps that were taken.
pub type Outcome = found(List<Placement>) | exhausted | stopped(Int)

// A step is laying one piece, whether or not it's taken up again. Some steps take a thousand times
// as long as others, so only a limit on work bounds the wait. A unit of work is about the time that
// it takes to look at one option or square, which is roughly a nanosecond.
pub data Limit { steps: Int, work: Int = Int.max_value() }

// This is enough work for any search that ends within ten seconds.
pub const default_limit = Limit { steps: 1_000_000, work: 12_000_000_000 }

// A placement, with its squares as positions on the board. Options go by their place in the list.
data Option { piece: Size, squares: List<Size> }

// What doesn't change during a search.
type Options { all: List<Option>, by_square: List<List<Size>>, by_piece: List<List<Size>> }

type BlockBits = Int where 0 <= it < 32

type State {
  is_covered: List<Bool>,
  is_open: List<Bool>,  // Whether each option could still be laid.
  open_at_square: List<Int>,
  open_for_piece: List<Int>,
  copies_left: List<Int?>,
  is_required: List<Bool>,  // Whether all of each piece's copies have to be laid.
  spare_area: Int,          // The bare squares that the remaining required copies won't need.
  closed: List<Size> = [],  // The options that were closed, in order, to undo that.
  // A step changes few squares, so each block of 2^block_bits squares remembers its tightest.
  tightest_by_block: List<Tightest>,
  is_stale: List<Bool>,  // Whether each block has changed since it was looked at.
  block_bits: BlockBits,
  work: Int = 0,  // Each loop over options, squares or pieces adds to this.
}

// Of some squares, the first bare one with the fewest open options. It's none if all are covered.
data Tightest { square: Size? = none, open: Int = Int.max_value() }

// The options for one square. Those before `next` have been tried, and the last of them is laid.
type Choice { options: List<Size>, next: Size = 0, closed_before: Size }

pub fn find_tiling(puzzle: Puzzle, placements: [Placement], limit: Limit) -> Outcome {
  spare_area = area_beyond_counts(puzzle) else return :exhausted
  if has_too_few_squares(puzzle) { return :exhausted }
  options = Options(puzzle, placements)
  var state = State(puzzle, options, spare_area), choices = List<Choice>(), steps = 0
  loop {
    state.work += puzzle.pieces.size
    if state.is_short_of_room() {
      // This is a dead end.
    } else if state.tightest_square() is some(square) {
      state.work += options.by_square[square].size
      open = options.by_square[square].filter(option => state.is_open[option])
      choices.push(Choice { options: open, closed_before: state.closed.size })
    } else {
      return :found(choices.map(choice => placements[choice.options[choice.next - 1]]))
    }

    option = back_up(edit state, edit choices, options) else return :exhausted
    if steps >= limit.steps or state.work > limit.work { return :stopped(steps) }
    steps += 1
    state.lay(options, option)
  }
}

// Returns none if the exactly counted pieces alone are larger than the board.
pub fn area_beyond_counts(puzzle: Puzzle) -> Size? {
  var spare: Size = puzzle.board.size
  for piece in puzzle.pieces {
    if piece.supply is :exactly(copies) {
      spare = try Size.of(spare - try piece.shape.size.checked_mul(copies))
    }
  }

  spare
}

// Says whether all the copies of all the pieces are smaller than the board.
pub fn has_too_few_squares(puzzle: Puzzle) -> Bool {
  var bare = puzzle.board.size
  for piece in puzzle.pieces {
    copies = piece.supply.count() else return false
    if copies >= bare.ceil_div(piece.shape.size) { return false }
    bare -= copies * piece.shape.size
  }

  true
}

// Takes up pieces until some choice has an option left to try, and returns that option.
fn back_up(edit state: State, edit choices: List<Choice>, options: Options) -> Size? {
  while edit choices.last() is some(choice) {
    if choice.next > 0 {
      state.take_up(options, choice.options[choice.next - 1], choice.closed_before)
    }

    if choice.options.get(choice.next) is some(option) {
      choice.next += 1
      return option
    }

    _ = choices.pop()
  }

  none
}

fn Options.new(puzzle: Puzzle, placements: [Placement]) -> Options {
  var options = Options {
    all: [],
    by_square: List.filled(puzzle.board.size, List<Size>()),
    by_piece: List.filled(puzzle.pieces.size, List<Size>()),
  }

  for option, placement in placements {
    options.by_piece[placement.piece].push(option)
    options.all.push(Option { piece: placement.piece, squares: placement.positions(puzzle) })
  }

  // Among pieces with the same kind of supply, larger ones are tried first.
  order = List.filled_by(puzzle.pieces.size, piece => piece).sorted_by(piece => {
    (turn_for(puzzle.pieces[piece].supply), -puzzle.pieces[piece].shape.size)
  })

  for piece in order {
    for option in options.by_piece[piece] {
      for square in options.all[option].squares { options.by_square[square].push(option) }
    }
  }

  options
}

// Exactly counted pieces are tried first, since they have to go somewhere. "Up to" pieces are kept
// for the squares that nothing else will cover.
table turn_for(supply: Supply) -> Int {
  :exactly(_) => 0
  :unlimited  => 1
  :up_to(_)   => 2
}

fn State.new(puzzle: Puzzle, options: Options, spare_area: Int) -> State {
  // There are about as many blocks as there are squares in one.
  block_bits = puzzle.board.size.bit_width() / 2
  blocks = (puzzle.board.size >> block_bits) + 1
  State {
    is_covered: List.filled(puzzle.board.size, false),
    is_open: List.filled(options.all.size, true),
    open_at_square: options.by_square.map(list => Int(list.size)),
    open_for_piece: options.by_piece.map(list => Int(list.size)),
    copies_left: puzzle.pieces.map(piece => piece.supply.count().map(copies => Int(copies))),
    is_required: puzzle.pieces.map(piece => piece.supply is :exactly(_)),
    spare_area,
    tightest_by_block: List.filled(blocks, Tightest {}),
    is_stale: List.filled(blocks, true),
    block_bits,
  }
}

// Says whether the copies that still have to be laid lack the area, or the places to lie.
fn State.is_short_of_room(self) -> Bool {
  if @spare_area < 0 { return true }
  for piece, copies in @copies_left {
    if copies is some(left) and left > @open_for_piece[piece] and @is_required[piece] {
      return true
    }
  }

  false
}

// Returns the bare square with the fewest open options, or none if the board is covered.
fn State.tightest_square(edit self) -> Size? {
  var tightest = Tightest {}
  @work += @tightest_by_block.size
  for block in 0..@tightest_by_block.size {
    if replace(edit @is_stale[block], false) {
      @work += 1 << @block_bits
      @tightest_by_block[block] = @tightest_in(block)
    }

    if @tightest_by_block[block].open < tightest.open { tightest = @tightest_by_block[block] }
  }

  tightest.square
}

fn State.tightest_in(self, block: Size) -> Tightest {
  var tightest = Tightest {}
  for square in (block << @block_bits)..min((block + 1) << @block_bits, @is_covered.size) {
    open = @open_at_square[square]
    if open < tightest.open and not @is_covered[square] { tightest = Tightest { square, open } }
  }

  tightest
}

fn State.lay(edit self, options: Options, laid: Size) {
  Option { piece, squares } = options.all[laid]
  closed_before = @closed.size
  for square in squares {
    @is_covered[square] = true
    @close(options, options.by_square[square])
  }

  if edit @copies_left[piece] is some(left) {
    left -= 1
    if left == 0 { @close(options, options.by_piece[piece]) }
  }

  if not @is_required[piece] { @spare_area -= squares.size }
  @mark_stale(options, closed_before)
}

fn State.take_up(edit self, options: Options, laid: Size, closed_before: Size) {
  Option { piece, squares } = options.all[laid]
  for square in squares { @is_covered[square] = false }
  if edit @copies_left[piece] is some(left) { left += 1 }
  if not @is_required[piece] { @spare_area += squares.size }
  @mark_stale(options, closed_before)
  while @closed.size > closed_before and @closed.pop() is some(option) {
    @is_open[option] = true
    @count(options.all[option], 1)
  }
}

fn State.close(edit self, options: Options, which: [Size]) {
  @work += which.size
  for option in which {
    if not @is_open[option] { continue }
    @is_open[option] = false
    @closed.push(option)
    @count(options.all[option], -1)
  }
}

fn State.count(edit self, option: Option, change: Int) {
  @work += 1 + 2 * option.squares.size
  @open_for_piece[option.piece] += change
  for square in option.squares { @open_at_square[square] += change }
}

// Marks the blocks under the options that a step closed, which include the one that it laid.
fn State.mark_stale(edit self, options: Options, closed_before: Size) {
  // With many pieces on a small board, it's quicker to look at every square again.
  if @closed.size - closed_before > @is_covered.size / 16 {
    for edit is_stale in @is_stale { is_stale = true }
    return
  }

  for option in @closed[closed_before..] {
    @work += options.all[option].squares.size
    for square in options.all[option].squares { @is_stale[square >> @block_bits] = true }
  }
}
