// A bounded search for a tiling. It always covers the square with the fewest options next, and
// backs up at a dead end.
import ./option_set { Batch, OptionSet }
import ./placements { Placement }
import ./puzzle { Puzzle, Supply }
import ./supply
import ./work { Meter }

// `stopped` has the steps that were taken.
pub type Outcome = found(List<Placement>) | exhausted | stopped(Int)

// A step is laying one piece, whether or not it's taken up again. Some steps take a thousand times
// as long as others, so only a limit on their work bounds the wait. src/work.stet defines a visit.
pub data Limit { steps: Int, visits: Int = Int.max_value() }

// This many visits take 5 to 15 seconds. With fewer, some tilings that users rely on would be lost.
pub const default_limit = Limit { steps: 1_000_000, visits: 24_000_000_000 }

// A placement, whose squares are at the positions `anchor + offset` on the board. Neighbors mostly
// have the same offsets, and sharing them keeps large pieces in the processor's cache.
data Option { piece: Size, anchor: Size, offsets: Frozen<List<Int>> }

// What doesn't change during a search. Options go by their place in the list, which is the order
// that they're tried in.
type Options {
  all: List<Option>,
  placements: List<Placement>,  // One for each option.
  by_square: List<OptionSet>,
  by_piece: List<OptionSet>,
}

type BlockBits = Int where 0 <= it < 32

type State {
  is_covered: List<Bool>,
  open: List<u64>,  // A bit for each option that could still be laid.
  open_at_square: List<Int>,
  open_for_piece: List<Int>,
  copies_left: List<Int?>,
  is_required: List<Bool>,   // Whether all of each piece's copies have to be laid.
  spare_area: Int,           // The bare squares that the remaining required copies won't need.
  closed: List<Batch> = [],  // The options that were closed, in order, to undo that.
  undo: List<Undo> = [],     // One for each piece that's laid.
  // A step changes few squares, so each block of 2^block_bits squares remembers its tightest.
  tightest_by_block: List<Tightest>,
  is_stale: List<Bool>,  // Whether each block has changed since it was looked at.
  block_bits: BlockBits,
  // Anything that a step does for each option, square or piece has to add to this.
  meter: Meter = Meter(),
}

// A step is sweeping if it closes more than one option for every so many squares of the board.
// Going over the whole board is then quicker than going over those options again. So the counts are
// saved whole, to be put back, and every block is marked as stale.
const squares_per_closed_option = 16

type Undo { closed_before: Size, restore: Restore }
type Restore = by_recounting | from_copy(Counts)
type Counts { at_square: List<Int>, for_piece: List<Int> }

// Of some squares, the first bare one with the fewest open options. It's none if all are covered.
data Tightest { square: Size? = none, open: Int = Int.max_value() }

// The options for one square. Those before `next` have been tried, and the last of them is laid.
type Choice { options: List<Size>, next: Size = 0 }

pub fn find_tiling(puzzle: Puzzle, placements: [Placement], limit: Limit) -> Outcome {
  spare_area = supply.spare_area(puzzle) else return :exhausted
  if supply.falls_short(puzzle, puzzle.pieces) { return :exhausted }
  options = Options(puzzle, placements)
  var state = State(puzzle, options, spare_area), choices = List<Choice>(), steps = 0
  loop {
    state.meter.add(puzzle.pieces.size)
    if not state.is_short_of_room() {
      square = state.tightest_square() else return :found(laid_tiles(options, choices))
      state.meter.add(options.by_square[square].size)
      choices.push(Choice { options: state.open_in(options.by_square[square]) })
    }

    option = back_up(edit state, edit choices, options) else return :exhausted
    if steps >= limit.steps or state.meter.visits > limit.visits { return :stopped(steps) }
    steps += 1
    state.lay(options, option)
  }
}

fn laid_tiles(options: Options, choices: [Choice]) -> List<Placement> {
  choices.map(choice => options.placements[choice.options[choice.next - 1]])
}

// Takes up pieces until some choice has an option left to try, and returns that option.
fn back_up(edit state: State, edit choices: List<Choice>, options: Options) -> Size? {
  while edit choices.last() is some(choice) {
    if choice.next > 0 { state.take_up(options, choice.options[choice.next - 1]) }
    if choice.options.get(choice.next) is some(option) {
      choice.next += 1
      return option
    }

    _ = choices.pop()
  }

  none
}

fn Options.new(puzzle: Puzzle, placements: [Placement]) -> Options {
  // Among pieces with the same kind of supply, larger ones are tried first.
  turns = puzzle.pieces.map(piece => (turn_for(piece.supply), -piece.shape.size))
  var options = Options {
    all: [],
    placements: placements.sorted_by(placement => turns[placement.piece]),
    by_square: List.filled(puzzle.board.size, OptionSet()),
    by_piece: List.filled(puzzle.pieces.size, OptionSet()),
  }

  for option, placement in options.placements {
    squares = placement.positions(puzzle)
    for square in squares { options.by_square[square].add(option) }
    options.by_piece[placement.piece].add(option)
    offsets = squares.map(square => square - squares[0])
    kept = if options.all.last() is some(last) and last.offsets[..] == offsets[..] {
      last.offsets
    } else {
      Frozen.of(offsets)
    }

    options.all.push(Option { piece: placement.piece, anchor: squares[0], offsets: kept })
  }

  options
}

// Exactly counted pieces are tried first, since they have to go somewhere. "Up to" pieces are kept
// for the squares that nothing else will cover.
table turn_for(supply: Supply) -> Int {
  :exactly(_) => 0
  :unlimited  => 1
  :up_to(_)   => 2
}

fn State.new(puzzle: Puzzle, options: Options, spare_area: Int) -> State {
  // There are about as many blocks as there are squares in one.
  block_bits = puzzle.board.size.bit_width() / 2
  blocks = (puzzle.board.size >> block_bits) + 1
  State {
    is_covered: List.filled(puzzle.board.size, false),
    open: List.filled(options.all.size.ceil_div(64), u64.max_value()),
    open_at_square: options.by_square.map(set => set.size),
    open_for_piece: options.by_piece.map(set => set.size),
    copies_left: puzzle.pieces.map(piece => piece.supply.count().map(copies => Int(copies))),
    is_required: puzzle.pieces.map(piece => piece.supply is :exactly(_)),
    spare_area,
    tightest_by_block: List.filled(blocks, Tightest {}),
    is_stale: List.filled(blocks, true),
    block_bits,
  }
}

// Says whether the copies that still have to be laid lack the area, or the places to lie.
fn State.is_short_of_room(self) -> Bool {
  if @spare_area < 0 { return true }
  for piece, copies in @copies_left {
    if copies is some(left) and left > @open_for_piece[piece] and @is_required[piece] {
      return true
    }
  }

  false
}

// Returns the bare square with the fewest open options, or none if the board is covered.
fn State.tightest_square(edit self) -> Size? {
  var tightest = Tightest {}
  @meter.add(@tightest_by_block.size)
  for block in 0..@tightest_by_block.size {
    if replace(edit @is_stale[block], false) {
      @meter.add(1 << @block_bits)
      @tightest_by_block[block] = @tightest_in(block)
    }

    if @tightest_by_block[block].open < tightest.open { tightest = @tightest_by_block[block] }
  }

  tightest.square
}

fn State.tightest_in(self, block: Size) -> Tightest {
  var tightest = Tightest {}
  for square in (block << @block_bits)..min((block + 1) << @block_bits, @is_covered.size) {
    open = @open_at_square[square]
    if open < tightest.open and not @is_covered[square] { tightest = Tightest { square, open } }
  }

  tightest
}

fn State.open_in(self, set: OptionSet) -> List<Size> {
  var found = List<Size>()
  for Batch { word, bits } in set.batches {
    Batch { word, bits: bits & @open[word] }.each_option(option => found.push(option))
  }

  found
}

fn State.lay(edit self, options: Options, laid: Size) {
  Option { piece, anchor, offsets } = options.all[laid]
  closed_before = @closed.size
  for offset in offsets {
    @is_covered[anchor + offset] = true
    @close(options.by_square[anchor + offset])
  }

  if edit @copies_left[piece] is some(left) {
    left -= 1
    if left == 0 { @close(options.by_piece[piece]) }
  }

  if not @is_required[piece] { @spare_area -= offsets.size }
  closed = @closed[closed_before..].sum(batch => Int(batch.bits.count_ones()))
  if closed > @is_covered.size / squares_per_closed_option {
    saved = Counts { at_square: copy @open_at_square, for_piece: copy @open_for_piece }
    @undo.push(Undo { closed_before, restore: :from_copy(saved) })
    @recount_sweeping(options, closed_before)
  } else {
    @undo.push(Undo { closed_before, restore: :by_recounting })
    @recount_locally(options, closed_before, -1)
  }
}

fn State.take_up(edit self, options: Options, laid: Size) {
  Option { piece, anchor, offsets } = options.all[laid]
  for offset in offsets { @is_covered[anchor + offset] = false }
  if edit @copies_left[piece] is some(left) { left += 1 }
  if not @is_required[piece] { @spare_area += offsets.size }
  undo = @undo.pop() else panic("a piece is laid")
  Undo { closed_before, restore } = take undo
  match take restore {
    :by_recounting => @recount_locally(options, closed_before, 1)
    :from_copy(counts) => {
      Counts { at_square, for_piece } = take counts
      @open_at_square = at_square
      @open_for_piece = for_piece
      @is_stale.fill(true)
    }
  }

  for batch in @closed[closed_before..] { @open[batch.word] |= batch.bits }
  @closed.truncate(closed_before)
}

fn State.close(edit self, set: OptionSet) {
  @meter.add(set.size)
  for Batch { word, bits } in set.batches {
    closing = bits & @open[word]
    if closing == 0 { continue }
    @open[word] ^= closing
    @closed.push(Batch { word, bits: closing })
  }
}

// Counting an option is a visit to its piece's count, and a read and a write for each square.
fn Option.visits_to_count(self) -> Int { 1 + 2 * @offsets.size }

// Marking its blocks as stale is one write for each square.
fn Option.visits_to_mark(self) -> Int { @offsets.size }

// Changes the counts for the options that a step closed, which include the one that it laid, and
// marks the blocks under them.
fn State.recount_locally(edit self, options: Options, closed_before: Size, change: Int) {
  for at in closed_before..@closed.size {
    (copy @closed[at]).each_option(index => {
      option = options.all[index]
      @count(option, change)
      for offset in option.offsets { @is_stale[(option.anchor + offset) >> @block_bits] = true }
      @meter.add(option.visits_to_count() + option.visits_to_mark())
    })
  }
}

// Lowers the counts for the options that a sweeping step closed, and marks every block.
fn State.recount_sweeping(edit self, options: Options, closed_before: Size) {
  @is_stale.fill(true)
  for at in closed_before..@closed.size {
    (copy @closed[at]).each_option(index => {
      option = options.all[index]
      @count(option, -1)

      // Taking the piece up won't count again, but is charged here as if it did.
      @meter.add(2 * option.visits_to_count())
    })
  }
}

fn State.count(edit self, option: Option, change: Int) {
  @open_for_piece[option.piece] += change
  for offset in option.offsets { @open_at_square[option.anchor + offset] += change }
}
