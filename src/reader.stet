// Reads a puzzle from its text, which is a series of headings with a drawing under each.
import ./puzzle { Copies, Moves, Piece, Puzzle, Square, Supply }

pub table Problem | message: Str {
  unknown_line    | "expected 'board', 'piece NAME', or a row of '#', '.' and spaces"
  stray_break     | "there's another kind of line break inside this line (end each line with LF or CR LF)"
  row_alone       | "this row has no heading (a blank line ends a drawing, so draw an empty row as '.')"
  empty_drawing   | "there's no '#' in the drawing under this heading"
  second_board    | "there's already a board"
  bad_name        | "a piece needs a name made of letters, digits, '-' and '_'"
  missing_name    | "a piece's name has to come before its options"
  repeated_name   | "there's already a piece with this name"
  bad_count       | "a count is 'x' and a whole number from 1 to 2^63 - 1, as in 'x2'"
  bad_up_to       | "an 'up to' count is 'x<=' and a whole number from 1 to 2^63 - 1, as in 'x<=2'"
  unknown_option  | "after a piece's name, expected a count such as 'x2', 'no-flips' or 'fixed'"
  repeated_option | "a piece takes at most one count, and one of 'no-flips' and 'fixed'"
}

pub type Mistake = at_line(Int, Problem) | no_board | no_pieces

pub fn Mistake.message(self) -> Text {
  match self {
    :at_line(number, problem) => "line {number}: {problem.message}"
    :no_board => "there's no 'board' heading"
    :no_pieces => "there's no 'piece' heading"
  }
}

// A heading and the squares that are drawn under it.
type Section { line_number: Int, heading: Text, squares: List<Square> = [] }

pub fn read(text: Str) -> Puzzle {
  var board: Set<Square>? = none, pieces = List<Piece>(), names = Set<Text>()
  for section in sections(text) {
    {
      words = section.heading.words().list()
      match words[..] {
        ["board"] => {
          if board is not none { fail Problem.second_board }
          board = Set.of(drawn_squares(section))
        }
        ["piece"] => fail Problem.bad_name
        ["piece", name, ..] => {
          if not names.add(name) { fail Problem.repeated_name }
          pieces.push(read_piece(name, words[2..], section))
        }
        else => fail Problem.unknown_line
      }
    } catch problem {
      fail Mistake.at_line(section.line_number, problem)
    }
  }

  squares = board else fail Mistake.no_board
  if pieces.is_empty() { fail Mistake.no_pieces }
  Puzzle { board: squares, pieces }
}

fn sections(text: Str) -> List<Section> {
  var found = List<Section>()
  var next_row: Int? = none  // This is none between drawings.
  for index, whole_line in text.trim_prefix("\u{feff}").lines() {
    line_number = index + 1

    // What an editor shows as the next line would otherwise be lost in a comment.
    if has_line_break(whole_line.trim_end()) { fail Mistake.at_line(line_number, :stray_break) }
    (uncommented, comment) = whole_line.cut_text("//")
    line = uncommented.trim_end()
    if line.is_empty() {
      if comment is none { next_row = none }
    } else if line.words().first() is some("board" | "piece") {
      found.push(Section { line_number, heading: line })
      next_row = 0
    } else if line.bytes.all(byte => byte is '#' | '.' | ' ') {
      row = next_row else fail Mistake.at_line(line_number, :row_alone)
      for column, byte in line.bytes {
        if byte == '#' { found[found.size - 1].squares.push((row, column)) }
      }

      next_row = row + 1
    } else {
      fail Mistake.at_line(line_number, :unknown_line)
    }
  }

  found
}

// Besides LF, Unicode has VT, FF, CR, NEL, and the separators of lines and paragraphs.
fn has_line_break(line: Str) -> Bool {
  line.char_list()
    .any(char => char is '\u{b}' | '\u{c}' | '\r' | '\u{85}' | '\u{2028}' | '\u{2029}')
}

// Returns a drawing's squares in reading order, moved up and left as far as they go.
fn drawn_squares(section: Section) -> List<Square> {
  (top, _) = section.squares.first() else fail Problem.empty_drawing
  left = section.squares.map(((_, column)) => column).min() else panic("there's a first square")
  section.squares.map(((row, column)) => (row - top, column - left))
}

fn read_piece(name: Str, options: [Str], section: Section) -> Piece {
  // Taking 'piece x2' as a name would quietly answer a different puzzle.
  is_count = (name.strip_prefix("x<=") else name.strip_prefix("x")) is some(digits)
    and not digits.is_empty()
    and digits.bytes.all(byte => byte.is_digit())
  if is_count or name is "no-flips" | "fixed" { fail Problem.missing_name }
  if not name.bytes.all(byte => byte.is_letter() or byte.is_digit() or byte is '-' | '_') {
    fail Problem.bad_name
  }

  var moves: Moves? = none, supply: Supply? = none
  for option in options {
    if option is "no-flips" | "fixed" {
      if moves is not none { fail Problem.repeated_option }
      moves = if option == "fixed" { :fixed } else { :turns }
    } else {
      count = read_count(option)
      if supply is not none { fail Problem.repeated_option }
      supply = count
    }
  }

  Piece {
    name,
    shape: drawn_squares(section),
    moves: moves else :turns_and_flips,
    supply: supply else :unlimited,
  }
}

fn read_count(option: Str) -> Supply {
  if option.starts_with("x<") {
    return :up_to(copies_after("x<=", option) else fail Problem.bad_up_to)
  }

  if not option.starts_with("x") { fail Problem.unknown_option }
  :exactly(copies_after("x", option) else fail Problem.bad_count)
}

fn copies_after(prefix: Str, option: Str) -> Copies? {
  digits = try option.strip_prefix(prefix)
  Copies.of(try digits.parse_digits(10))
}
