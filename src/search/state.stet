// Lays pieces and takes them up again, and keeps the search's records in step as it does.
import ../puzzle { Puzzle }
import ../work { Meter }
import ./bare_squares { BareSquares }
import ./counts { Counts }
import ./open_options { Checkpoint, OpenOptions }
import ./options { Option, Options }
import ./stock { Stock }

pub type State {
  pub readonly open: OpenOptions,
  counts: Counts,
  stock: Stock,
  bare: BareSquares,
  undo: List<Undo> = [],  // One for each piece that's laid.
}

type Undo { checkpoint: Checkpoint, restore: Restore }
type Restore = by_recounting | from_copy(Counts)

// A step is sweeping if it closes more than one option for every so many squares of the board.
// Going over the whole board is then quicker than going over those options again. So the counts are
// saved whole, to be put back, and every square is marked as stale.
const squares_per_closed_option = 16

pub fn State.new(puzzle: Puzzle, options: Options, spare_area: Int) -> State {
  State {
    open: OpenOptions(options),
    counts: Counts(options),
    stock: Stock(puzzle, spare_area),
    bare: BareSquares(puzzle.board.size),
  }
}

pub fn State.is_short_of_room(self, edit meter: Meter) -> Bool {
  @stock.is_short_of_room(@counts, edit meter)
}

// Returns the bare square with the fewest open options, or none if the board is covered.
pub fn State.tightest_square(edit self, edit meter: Meter) -> Size? {
  @bare.tightest(@counts, edit meter)
}

pub fn State.lay(edit self, options: Options, laid: Size, edit meter: Meter) {
  option = options.all[laid]
  @bare.set_covered(option, true)
  @stock.take_out(option)

  // This closes the option itself too, so its own squares are marked as stale with the rest.
  checkpoint = @open.checkpoint()
  for offset in option.offsets {
    @open.close(options.by_square[option.anchor + offset], edit meter)
  }

  if @stock.is_out_of(option.piece) { @open.close(options.by_piece[option.piece], edit meter) }
  closed = @open.closed_since(checkpoint).sum(batch => Int(batch.bits.count_ones()))
  if closed > options.by_square.size / squares_per_closed_option {
    @undo.push(Undo { checkpoint, restore: :from_copy(copy @counts) })
    @recount_sweeping(options, checkpoint, edit meter)
  } else {
    @undo.push(Undo { checkpoint, restore: :by_recounting })
    @recount_locally(options, checkpoint, -1, edit meter)
  }
}

// Undoes the latest `lay`.
pub fn State.take_up(edit self, options: Options, laid: Size, edit meter: Meter) {
  @bare.set_covered(options.all[laid], false)
  @stock.put_back(options.all[laid])
  Undo { checkpoint, restore } = @undo.pop() else panic("a piece is laid")
  match take restore {
    :by_recounting => @recount_locally(options, checkpoint, 1, edit meter)
    :from_copy(counts) => {
      @counts = counts
      @bare.mark_all_stale()
    }
  }

  @open.reopen_since(checkpoint)
}

// Changes the counts for the options that a step closed, and marks the squares under them.
fn State.recount_locally(
  edit self,
  options: Options,
  checkpoint: Checkpoint,
  change: Int,
  edit meter: Meter,
) {
  for batch in @open.closed_since(checkpoint) {
    batch.each_option(index => {
      option = options.all[index]
      @counts.add(option, change)
      @bare.mark_stale(option)
      meter.add(visits_to_count(option) + visits_to_mark(option))
    })
  }
}

// Lowers the counts for the options that a sweeping step closed, and marks every square.
fn State.recount_sweeping(edit self, options: Options, checkpoint: Checkpoint, edit meter: Meter) {
  @bare.mark_all_stale()
  for batch in @open.closed_since(checkpoint) {
    batch.each_option(index => {
      option = options.all[index]
      @counts.add(option, -1)

      // Taking the piece up won't count again, but is charged here as if it did.
      meter.add(2 * visits_to_count(option))
    })
  }
}

// Counting an option is a visit to its piece's count, and a read and a write for each square.
fn visits_to_count(option: Option) -> Int { 1 + 2 * option.offsets.size }

// Marking it as stale is one write for each square.
fn visits_to_mark(option: Option) -> Int { option.offsets.size }
