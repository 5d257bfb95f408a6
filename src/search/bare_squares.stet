// The squares that aren't covered yet, and which of them has the fewest open options.
//
// A step changes few squares, so each block of squares remembers its tightest. Whoever covers a
// square or changes its count has to mark it as stale.
import ../work { Meter }
import ./counts { Counts }
import ./options { Option }

pub type BareSquares {
  pub readonly is_covered: List<Bool>,
  tightest_by_block: List<Tightest>,
  is_stale: List<Bool>,   // Whether each block has changed since it was looked at.
  block_bits: BlockBits,  // A block has 2^block_bits squares.
}

type BlockBits = Int where 0 <= it < 32

// Of some squares, the first bare one with the fewest open options. It's none if all are covered.
data Tightest { square: Size? = none, open: Int = Int.max_value() }

pub fn BareSquares.new(squares: Size) -> BareSquares {
  // There are about as many blocks as there are squares in one.
  block_bits = squares.bit_width() / 2
  blocks = (squares >> block_bits) + 1
  BareSquares {
    is_covered: List.filled(squares, false),
    tightest_by_block: List.filled(blocks, Tightest {}),
    is_stale: List.filled(blocks, true),
    block_bits,
  }
}

pub fn BareSquares.set_covered(edit self, option: Option, is_covered: Bool) {
  for offset in option.offsets { @is_covered[option.anchor + offset] = is_covered }
}

pub inline fn BareSquares.mark_stale(edit self, option: Option) {
  for offset in option.offsets { @is_stale[(option.anchor + offset) >> @block_bits] = true }
}

pub fn BareSquares.mark_all_stale(edit self) { @is_stale.fill(true) }

// Returns none if the board is covered.
pub fn BareSquares.tightest(edit self, counts: Counts, edit meter: Meter) -> Size? {
  var tightest = Tightest {}
  meter.add(@tightest_by_block.size)
  for block in 0..@tightest_by_block.size {
    if replace(edit @is_stale[block], false) {
      meter.add(1 << @block_bits)
      @tightest_by_block[block] = @tightest_in(block, counts)
    }

    if @tightest_by_block[block].open < tightest.open { tightest = @tightest_by_block[block] }
  }

  tightest.square
}

fn BareSquares.tightest_in(self, block: Size, counts: Counts) -> Tightest {
  var tightest = Tightest {}
  for square in (block << @block_bits)..min((block + 1) << @block_bits, @is_covered.size) {
    open = counts.at_square[square]
    if open < tightest.open and not @is_covered[square] { tightest = Tightest { square, open } }
  }

  tightest
}
