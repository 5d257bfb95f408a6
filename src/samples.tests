// The text of well-known boards and pieces, and of a piece's options.
import ./puzzle { Moves, Supply }

// Returns the heading and drawing of a full rectangular board.
pub fn rectangle(rows: Size, columns: Size) -> Text {
  "board\n" + ("#".repeat(columns) + "\n").repeat(rows)
}

pub const tetrominoes = """
  piece I x1
  ####
  piece O x1
  ##
  ##
  piece T x1
  ###
  .#.
  piece S x1
  .##
  ##.
  piece L x1
  ###
  #..
  """

pub const pentominoes: List<Text> = [
  ".##\n##.\n.#.",
  "#####",
  "####\n#...",
  "##..\n.###",
  "###\n##.",
  "###\n.#.\n.#.",
  "#.#\n###",
  "#..\n#..\n###",
  "#..\n##.\n.##",
  ".#.\n###\n.#.",
  "####\n.#..",
  "..#\n###\n#..",
]

// Each option is returned with the space that goes before it.
pub fn count_option(supply: Supply) -> Text {
  match supply {
    :unlimited => ""
    :exactly(copies) => " x{copies}"
    :up_to(copies) => " x<={copies}"
  }
}

pub table moves_option(moves: Moves) -> Str {
  :turns_and_flips => ""
  :turns           => " no-flips"
  :fixed           => " fixed"
}
