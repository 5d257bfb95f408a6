// What the tests of several modules do with the program.
import ./numbering { Numbering }
import ./placements { Placement }
import ./puzzle { Puzzle }
import ./weighing

// Takes both of the turns that src/weighing.stet gets in `answer.solve`, with no search between.
pub fn exact_or_modular(puzzle: Puzzle, listed: [Placement]) -> Numbering? {
  weighing.at_a_glance(puzzle, listed) else weighing.by_solving(puzzle, listed)
}
