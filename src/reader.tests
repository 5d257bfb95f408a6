import tasks
import unicode
import ./samples { count_option, moves_option }

const sample = """
  // A comment.
  piece L x2 no-flips  // Pieces may come first.
  #
  ##

  board
  ...
   .##
  // A comment doesn't end a drawing.
  .
   # #
  piece dot fixed
  #
  """

test "reads a board and its pieces" {
  puzzle = read(sample)
  expect puzzle.board.keys() == [(0, 1), (0, 2), (2, 0), (2, 2)]
  expect puzzle.pieces == [
    Piece { name: "L", shape: [(0, 0), (1, 0), (1, 1)], moves: :turns, supply: :exactly(2) },
    Piece { name: "dot", shape: [(0, 0)], moves: :fixed },
  ]
}

test "a file from Windows reads the same" {
  expect read("\u{feff}" + sample.replace("\n", "\r\n")) == read(sample)
}

test "a lone carriage return can't hide a row in a comment" {
  expect read("board\n## // The top row.\r#\npiece domino\n##") fails :at_line(2, :stray_break)
  expect read(sample.replace("\n", "\r")) fails :at_line(1, :stray_break)
  expect read(sample.replace("\n", "\r\r\n")) == read(sample)
}

test "a line separator can't hide a row in a comment" {
  expect read("board\n## // The top row.\u{2028}#\npiece domino\n##") fails :at_line(
    2,
    :stray_break,
  )
}

// Unicode says that a new line has to start after each of these (UAX #14, rules LB4 and LB5).
fn starts_new_line(char: Char) -> Bool {
  Int(char) is 0x0a..=0x0d | 0x85
    or unicode.category(char) is :line_separator | :paragraph_separator
}

test "whatever is in a comment, it hides the rest of its line and no more" {
  (before, after, line_number) = each(
    ("board\n## // Note", "#\npiece a\n#", 2),
    ("board\n##\n// Note", "#\npiece a\n#", 3),
    ("board\n##\npiece a // Note", "##\n#", 3),
    ("// Note", "piece b\nboard\n##\npiece a\n#", 1),
  )
  without = read(before + "\n" + (after.cut('\n').1 else panic("there's another line")))
  for code in 0..0x3000 {
    char = Char.of(u32(code)) else panic("it's below the surrogates")
    if char == '\n' { continue }
    text = "{before}{char}{after}"
    if starts_new_line(char) {
      message = {
        _ = read(text)
        "U+{code.hex(4)} hid a line"
      } catch e {
        e.message()
      }

      expect message.starts_with("line {line_number}: ")
    } else {
      expect read(text) == without
    }
  }
}

test "any drawing reads back as the squares that were drawn" (cells: [[Bool; 4]; 3]) {
  var text = "piece dot\n#\nboard\n#\n", drawn: List<Square> = [(0, 0)]
  for row, line in cells {
    for column, is_square in line {
      text.add(if is_square { "#" } else { "." })
      if is_square { drawn.push((row + 1, column)) }
    }

    text.add("\n")
  }

  expect read(text).board.keys() == drawn
}

type Cells = [[Bool; 3]; 3] where it.any(row => row.has(true))
type Margin = Int where 0 <= it <= 2
type Style = plain | spaces | commented | interrupted

// A drawing, and how it's written down.
data Sketch { cells: Cells, margin: Margin, style: Style, has_blank_after: Bool }
data PieceSketch { sketch: Sketch, moves: Moves, supply: Supply, has_count_first: Bool }

fn Sketch.text(self, heading: Str) -> Text {
  ending = match @style {
    :plain => "\n"
    :spaces => " \t\n"
    :commented => "// ## piece x2\n"
    :interrupted => "\n  // #\n"
  }

  var text = heading + ending
  for row in @cells {
    gap = if @style == :spaces and row.has(true) { " " } else { "." }
    text.add(gap.repeat(@margin) + row.map(cell => if cell { "#" } else { gap }).join("") + ending)
  }

  if @has_blank_after { text + "\n" } else { text }
}

fn Sketch.squares(self) -> List<Square> {
  top = @cells.find_where(row => row.has(true)) else panic("there's a square")
  left = @cells.filter_map(row => row.find(true)).min() else panic("there's a square")
  var squares = List<Square>()
  for row in top..3 {
    for column in left..3 {
      if @cells[row][column] { squares.push((row - top, column - left)) }
    }
  }

  squares
}

fn PieceSketch.text(self, name: Str) -> Text {
  (count, moves) = (count_option(@supply), moves_option(@moves))
  @sketch.text("piece {name}" + if @has_count_first { count + moves } else { moves + count })
}

test "a whole puzzle reads back as it was drawn, however it's laid out" (
  board: Sketch,
  pieces: [PieceSketch; 4],
  board_at: u8,
  is_from_windows: Bool,
) {
  names = ["board", "x2b", "Long-name_9", "X"]
  var parts = List.filled_by(4, at => pieces[at].text(names[at]))
  parts.insert(Int(board_at) % 5, board.text("board"))
  puzzle = read(parts.join("").replace("\n", if is_from_windows { "\r\n" } else { "\n" }))
  expect puzzle.board.keys() == board.squares()
  expect puzzle.pieces == List.filled_by(4, at => Piece {
    name: names[at],
    shape: pieces[at].sketch.squares(),
    moves: pieces[at].moves,
    supply: pieces[at].supply,
  })
}

test "any other character in a row or a name is refused, at its line" {
  char = "{Char(u8(each(0..256)))}"
  if char is not "#" | "." | " " | "\n" {
    expect read("piece a\n#\n\n// Note\nboard\n#{char}#") fails :at_line(6, _)
  }

  allowed = "abcdefghijklmnopqrstuvwxyzABCDEFGHIJKLMNOPQRSTUVWXYZ0123456789-_"
  if allowed.contains(char) {
    expect read("board\n#\npiece a{char}b\n#").pieces[0].name == "a{char}b"
  } else if char != "\n" {
    expect read("board\n#\npiece a{char}b\n#") fails :at_line(3, _)
  }
}

expect read("") fails :no_board
expect read("board\n#") fails :no_pieces
expect read("##") fails :at_line(1, :row_alone)
expect read("piece a\n##\n\n##") fails :at_line(4, :row_alone)
expect read("board\n#o#") fails :at_line(2, :unknown_line)
expect read("board\n#\t#") fails :at_line(2, :unknown_line)
expect read("board 8x8\n#") fails :at_line(1, :unknown_line)
expect read("board\n...") fails :at_line(1, :empty_drawing)
expect read("board\n#\npiece a") fails :at_line(3, :empty_drawing)
expect read("board\n#\nboard\n#") fails :at_line(3, :second_board)
expect read("piece\n#") fails :at_line(1, :bad_name)
expect read("piece ##\n#") fails :at_line(1, :bad_name)
expect read("piece a\n#\npiece a\n#") fails :at_line(3, :repeated_name)
expect read("piece a flips\n#") fails :at_line(1, :unknown_option)
expect read("piece a x1 x2\n#") fails :at_line(1, :repeated_option)
expect read("piece a fixed no-flips\n#") fails :at_line(1, :repeated_option)
expect read("piece a no-flips fixed\n#") fails :at_line(1, :repeated_option)
expect read("piece a x2 fixed x2\n#") fails :at_line(1, :repeated_option)
expect read("piece a 2\n#") fails :at_line(1, :unknown_option)
expect read("piece a fixed x2 flips\n#") fails :at_line(1, :unknown_option)
expect read("board\n#\n  \n#") fails :at_line(4, :row_alone)
expect read("board\n\n#") fails :at_line(3, :row_alone)
expect read("piece a\n#") fails :no_board

test "an option isn't taken for a name" {
  expect read("piece {each("x2", "x<=2", "fixed", "no-flips")}\n#") fails :at_line(1, :missing_name)
  expect read("board\n#\npiece x\n#").pieces[0].name == "x"
}

test "a count has to be a positive Int" {
  count = each("x", "x0", "x-1", "x1.5", "x9223372036854775808", "x99999999999999999999")
  expect read("piece a {count}\n#") fails :at_line(1, :bad_count)
}

test "an 'up to' count has the same range, and no spaces" {
  expect read("board\n#\npiece a x<=9223372036854775807\n#").pieces[0].supply
    == :up_to(Int.max_value())
  count =
    each("x<=0", "x<=", "x<3", "x<", "x<= 3", "x<=-1", "x<=+1", "x<==1", "x<=9223372036854775808")
  expect read("piece a {count}\n#") fails :at_line(1, :bad_up_to)
  expect read("piece a {each("x <=3", "x=<3", "x>=3")}\n#") fails :at_line(1, :bad_count)
}

test "a piece takes one count, of either kind" {
  counts = each("x2 x<=3", "x<=3 x2", "x<=3 fixed x<=3")
  expect read("piece a {counts}\n#") fails :at_line(1, :repeated_option)
}

test "damaged input is read or refused, with no panic or hang" (position: u16, new_byte: u8?) {
  var input = copy sample.bytes
  index = Int(position) % input.size
  if new_byte is some(byte) { input[index] = byte } else { input.truncate(index) }
  _ = tasks.isolated(
    limits: tasks.Limits { cpu: :total(1s), memory: 1 << 28 },
    () => read(input.utf8_lossy()).pieces.size catch _ { 0 },
  )
}
