// How many open options each square and each piece has.
import ./options { Option, Options }

pub type Counts { pub readonly at_square: List<Int>, pub readonly for_piece: List<Int> }

pub fn Counts.new(options: Options) -> Counts {
  Counts {
    at_square: options.by_square.map(set => set.size),
    for_piece: options.by_piece.map(set => set.size),
  }
}

pub inline fn Counts.add(edit self, option: Option, change: Int) {
  @for_piece[option.piece] += change
  for offset in option.offsets { @at_square[option.anchor + offset] += change }
}
