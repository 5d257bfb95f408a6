import tasks

const sample = """
  // A comment.
  piece L x2 no-flips  // Pieces may come first.
  #
  ##

  board
  ...
   .##
  // A comment doesn't end a drawing.
  .
   # #
  piece dot fixed
  #
  """

test "reads a board and its pieces" {
  puzzle = read(sample)
  expect puzzle.board.keys() == [(0, 1), (0, 2), (2, 0), (2, 2)]
  expect puzzle.pieces == [
    Piece { name: "L", shape: [(0, 0), (1, 0), (1, 1)], moves: :turns, copies: 2 },
    Piece { name: "dot", shape: [(0, 0)], moves: :fixed },
  ]
}

test "a file from Windows reads the same" {
  expect read("\u{feff}" + sample.replace("\n", "\r\n")) == read(sample)
}

test "any drawing reads back as the squares that were drawn" (cells: [[Bool; 4]; 3]) {
  var text = "piece dot\n#\nboard\n#\n", drawn: List<Square> = [(0, 0)]
  for row, line in cells {
    for column, is_square in line {
      text.add(if is_square { "#" } else { "." })
      if is_square { drawn.push((row + 1, column)) }
    }

    text.add("\n")
  }

  expect read(text).board.keys() == drawn
}

expect read("") fails :no_board
expect read("board\n#") fails :no_pieces
expect read("##") fails :at_line(1, :row_alone)
expect read("piece a\n##\n\n##") fails :at_line(4, :row_alone)
expect read("board\n#o#") fails :at_line(2, :unknown_line)
expect read("board\n#\t#") fails :at_line(2, :unknown_line)
expect read("board 8x8\n#") fails :at_line(1, :unknown_line)
expect read("board\n...") fails :at_line(1, :empty_drawing)
expect read("board\n#\npiece a") fails :at_line(3, :empty_drawing)
expect read("board\n#\nboard\n#") fails :at_line(3, :second_board)
expect read("piece\n#") fails :at_line(1, :bad_name)
expect read("piece ##\n#") fails :at_line(1, :bad_name)
expect read("piece a\n#\npiece a\n#") fails :at_line(3, :repeated_name)
expect read("piece a flips\n#") fails :at_line(1, :unknown_option)
expect read("piece a x1 x2\n#") fails :at_line(1, :repeated_option)
expect read("piece a fixed no-flips\n#") fails :at_line(1, :repeated_option)

test "an option isn't taken for a name" {
  expect read("piece {each("x2", "fixed", "no-flips")}\n#") fails :at_line(1, :missing_name)
  expect read("board\n#\npiece x\n#").pieces[0].name == "x"
}

test "a count has to be a positive Int" {
  count = each("x", "x0", "x-1", "x1.5", "x9223372036854775808", "x99999999999999999999")
  expect read("piece a {count}\n#") fails :at_line(1, :bad_count)
}

test "damaged input is read or refused, with no panic or hang" (position: u16, new_byte: u8?) {
  var input = copy sample.bytes
  index = Int(position) % input.size
  if new_byte is some(byte) { input[index] = byte } else { input.truncate(index) }
  _ = tasks.isolated(
    limits: tasks.Limits { cpu: :total(1s), memory: 1 << 28 },
    () => read(input.utf8_lossy()).pieces.size catch _ { 0 },
  )
}
