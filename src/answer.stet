// Settles a puzzle. The solver and the search only propose answers, and the proved checks decide.
import ./numbering { Numbering, is_proof, rules_out_tilings }
import ./placements { Placement }
import ./puzzle { Puzzle }
import ./search
import ./tiling { is_tiling }
import ./weighing

pub type SearchEnd = exhausted | out_of_steps
pub type Answer = impossible(Numbering) | tiled(List<Placement>) | unknown(SearchEnd)

// What has to be true of an answer before it's shown. "Unknown" asserts nothing.
pub spec fn is_right(puzzle: Puzzle, answer: Answer) -> Bool {
  match answer {
    :impossible(found) => is_proof(puzzle, found)
    :tiled(tiles) => is_tiling(puzzle, tiles)
    :unknown(_) => true
  }
}

pub fn solve(puzzle: Puzzle, max_steps: Int) -> Answer {
  claim if result is :impossible(found) { is_proof(puzzle, found) }
  claim if result is :impossible(_) {
    every tiles: List<Placement> { not is_tiling(puzzle, tiles) }
  }

  claim if result is :tiled(tiles) { is_tiling(puzzle, tiles) }

  listed = placements.distinct(puzzle)
  if weighing.find_numbering(puzzle, listed) is some(found) {
    if not found.check(puzzle) { panic("the solver's numbering isn't a proof") }
    prove every tiles: List<Placement> { not is_tiling(puzzle, tiles) } by {
      rules_out_tilings(puzzle, found, tiles)
    }

    return :impossible(found)
  }

  match search.find_tiling(puzzle, listed, max_steps) {
    :found(tiles) => {
      if not tiling.check(puzzle, tiles) { panic("the search's placements aren't a tiling") }
      :tiled(tiles)
    }
    :exhausted => :unknown(:exhausted)
    :out_of_steps => :unknown(:out_of_steps)
  }
}
