// The copies of each piece that are still to be laid.
import ../puzzle { Puzzle }
import ../work { Meter }
import ./counts { Counts }
import ./options { Option }

pub type Stock {
  pub readonly copies_left: List<Int?>,
  is_required: List<Bool>,       // Whether all of each piece's copies have to be laid.
  pub readonly spare_area: Int,  // The bare squares that the remaining required copies won't need.
}

pub fn Stock.new(puzzle: Puzzle, spare_area: Int) -> Stock {
  Stock {
    copies_left: puzzle.pieces.map(piece => piece.supply.count().map(copies => Int(copies))),
    is_required: puzzle.pieces.map(piece => piece.supply is :exactly(_)),
    spare_area,
  }
}

pub fn Stock.take_out(edit self, option: Option) {
  if edit @copies_left[option.piece] is some(left) { left -= 1 }
  if not @is_required[option.piece] { @spare_area -= option.offsets.size }
}

pub fn Stock.put_back(edit self, option: Option) {
  if edit @copies_left[option.piece] is some(left) { left += 1 }
  if not @is_required[option.piece] { @spare_area += option.offsets.size }
}

pub fn Stock.is_out_of(self, piece: Size) -> Bool { @copies_left[piece] == 0 }

// Says whether the copies that still have to be laid lack the area, or the places to lie.
pub fn Stock.is_short_of_room(self, counts: Counts, edit meter: Meter) -> Bool {
  meter.add(@copies_left.size)
  if @spare_area < 0 { return true }
  for piece, copies in @copies_left {
    if copies is some(left) and left > counts.for_piece[piece] and @is_required[piece] {
      return true
    }
  }

  false
}
