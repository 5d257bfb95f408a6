// Settles a puzzle. The solver, the search and the hunt only propose answers, and the proved checks
// decide.
import ./cover { Cover, rules_out_at_most }
import ./hunt
import ./numbering { Numbering, is_proof, rules_out_tilings }
import ./placements { Placement }
import ./puzzle { Puzzle }
import ./search { Limit }
import ./tiling { is_tiling }
import ./weighing

pub type Answer = impossible(Numbering) | tiled(List<Placement>) | unknown(search.Miss, hunt.Miss)

// If a piece has this many squares, a search comes before the equations. It may make this many
// visits for each square of each placement, which takes about as long as listing and checking them.
const large_piece = 100
const early_visits = 100

// What has to be true of an answer before it's shown. "Unknown" asserts nothing.
pub spec fn is_right(puzzle: Puzzle, answer: Answer) -> Bool {
  match answer {
    :impossible(found) => is_proof(puzzle, found)
    :tiled(tiles) => is_tiling(puzzle, tiles)
    :unknown(_, _) => true
  }
}

pub spec fn has_no_at_most_proof(puzzle: Puzzle) -> Bool {
  every other: Numbering {
    if other.kind is :at_most { not is_proof(puzzle, other) }
  }
}

pub fn solve(puzzle: Puzzle, limit: Limit) -> Answer {
  claim is_right(puzzle, result)

  // A proof is only worth having if the board really can't be tiled.
  claim if result is :impossible(_) {
    every tiles: List<Placement> { not is_tiling(puzzle, tiles) }
  }

  // On a board of up to 150 squares, no "at most" numbering is missed.
  claim if puzzle.board.size <= 150 and result is not :impossible(_) {
    has_no_at_most_proof(puzzle)
  }

  listed = placements.distinct(puzzle)
  if weighing.at_a_glance(puzzle, listed) is some(found) { return impossible(puzzle, found) }
  if early_tiling(puzzle, listed, limit) is some(tiles) { return tiled(puzzle, tiles) }
  if weighing.by_solving(puzzle, listed) is some(found) { return impossible(puzzle, found) }
  search_miss = match search.find_tiling(puzzle, listed, limit) {
    :found(tiles) => return tiled(puzzle, tiles)
    :missed(why) => why
  }

  // The hunt comes last, so that no other answer waits for it.
  match hunt.find_numbering(puzzle, listed) {
    :found(found) => impossible(puzzle, found)
    :ruled_out(layers) => unknown_with_cover(puzzle, search_miss, layers)
    :missed(why) => :unknown(search_miss, why)
  }
}

// Large pieces make the equations slow to solve, and often tile the board in a few steps. So they
// get a short search first, which can only find the tiling that the full search would.
fn early_tiling(puzzle: Puzzle, listed: [Placement], limit: Limit) -> List<Placement>? {
  if puzzle.pieces.all(piece => piece.shape.size < large_piece) { return none }
  squares = listed.sum(placement => puzzle.pieces[placement.piece].shape.size)
  visits = min(early_visits * squares, limit.visits)
  :found(tiles) = search.find_tiling(puzzle, listed, Limit { ..limit, visits }) else return none
  tiles
}

fn tiled(puzzle: Puzzle, take tiles: List<Placement>) -> Answer {
  claim result is :tiled(checked) and is_tiling(puzzle, checked)
  claim has_no_at_most_proof(puzzle)

  if not tiling.check(puzzle, tiles) { panic("the search's placements aren't a tiling") }
  prove every other: Numbering {
    if is_proof(puzzle, other) { not is_tiling(puzzle, tiles) }
  } by {
    rules_out_tilings(puzzle, other, tiles)
  }

  :tiled(tiles)
}

fn impossible(puzzle: Puzzle, take found: Numbering) -> Answer {
  claim result is :impossible(checked) and is_proof(puzzle, checked)
  claim every tiles: List<Placement> { not is_tiling(puzzle, tiles) }

  if not found.check(puzzle) { panic("the numbering that was found isn't a proof") }
  prove every tiles: List<Placement> { not is_tiling(puzzle, tiles) } by {
    rules_out_tilings(puzzle, found, tiles)
  }

  :impossible(found)
}

fn unknown_with_cover(puzzle: Puzzle, search_miss: search.Miss, layers: Cover) -> Answer {
  claim result is :unknown(_, _)
  claim has_no_at_most_proof(puzzle)

  if not layers.check(puzzle) { panic("the hunt's piles aren't a cover") }
  prove every other: Numbering {
    if other.kind is :at_most { not is_proof(puzzle, other) }
  } by {
    rules_out_at_most(puzzle, layers, other)
  }

  :unknown(search_miss, :not_found)
}
