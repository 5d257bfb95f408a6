// Sets of the search's options, by number. The options on a square mostly come in runs, so they're
// kept 64 to a word, and a word of closed ones is passed over at once.

// Some of the options from 64 * word on.
pub data Batch { word: Size, bits: u64 }

pub type OptionSet { pub readonly batches: List<Batch> = [], pub readonly size: Int = 0 }

pub fn OptionSet.new() -> OptionSet { OptionSet {} }

// Options have to be added in order.
pub fn OptionSet.add(edit self, option: Size) {
  @size += 1
  (word, bit) = (option / 64, u64(1) << (option % 64))
  if edit @batches.last() is some(last) and last.word == word {
    last.bits |= bit
  } else {
    @batches.push(Batch { word, bits: bit })
  }
}

pub inline fn Batch.each_option(self, visit: fn(Size)) {
  var bits = @bits
  while bits != 0 {
    visit(64 * @word + bits.trailing_zeros())
    bits &= bits - 1
  }
}
