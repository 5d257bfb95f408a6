// Which options could still be laid. They're reopened in the reverse of the order that they closed.
import ../work { Meter }
import ./option_set { Batch, OptionSet }
import ./options { Options }

pub type OpenOptions {
  bits: List<u64>,           // One for each option.
  closed: List<Batch> = [],  // In the order that they were closed.
}

// A moment in the search, to go back to.
pub type Checkpoint { closed_before: Size }

pub fn OpenOptions.new(options: Options) -> OpenOptions {
  OpenOptions { bits: List.filled(options.all.size.ceil_div(64), u64.max_value()) }
}

pub fn OpenOptions.among(self, set: OptionSet, edit meter: Meter) -> List<Size> {
  meter.add(set.size)
  var found = List<Size>()
  for Batch { word, bits } in set.batches {
    Batch { word, bits: bits & @bits[word] }.each_option(option => found.push(option))
  }

  found
}

pub fn OpenOptions.close(edit self, set: OptionSet, edit meter: Meter) {
  meter.add(set.size)
  for Batch { word, bits } in set.batches {
    closing = bits & @bits[word]
    if closing == 0 { continue }
    @bits[word] ^= closing
    @closed.push(Batch { word, bits: closing })
  }
}

pub fn OpenOptions.checkpoint(self) -> Checkpoint { Checkpoint { closed_before: @closed.size } }

pub fn OpenOptions.closed_since(self, checkpoint: Checkpoint) -> [Batch] {
  @closed[checkpoint.closed_before..]
}

pub fn OpenOptions.reopen_since(edit self, checkpoint: Checkpoint) {
  for batch in @closed[checkpoint.closed_before..] { @bits[batch.word] |= batch.bits }
  @closed.truncate(checkpoint.closed_before)
}
