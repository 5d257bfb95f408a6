// Draws a board as text. Its squares have to be in reading order, with no negative row or column.
import big { Integer }
import ./puzzle { Square }

// Returns, for each row, the column just past its last square.
fn row_ends(board: Set<Square>) -> List<Int> {
  var ends = List<Int>()
  for (row, column) in board {
    ends.grow_to(row + 1, 0)
    ends[row] = column + 1
  }

  ends
}

pub fn numbered(board: Set<Square>, weights: Map<Square, Integer>) -> Text {
  var width = 0
  for _, weight in weights { width = max(width, "{weight}".size) }
  var text = ""
  for row, end in row_ends(board) {
    for column in 0..end {
      cell = if weights.get((row, column)) is some(weight) { "{weight}" } else { "" }
      text.add(cell.pad_start(width + if column == 0 { 2 } else { 1 }))
    }

    text.add("\n")
  }

  text
}

pub data Tile { squares: List<Square>, label: Text }

// Draws a line around each tile, and writes its label on each of its squares.
pub fn outlined(board: Set<Square>, tiles: [Tile]) -> Text {
  var owners = Map<Square, Int>(), width = 0
  for index, tile in tiles {
    width = max(width, tile.label.size + 2)
    for square in tile.squares { owners[square] = index }
  }

  ends = row_ends(board) + [0]  // The bottom edge is the top of one more row.
  var text = ""
  for row, end in ends {
    var edges = "  ", labels = "  "
    for column in 0..=max(end, if row == 0 { 0 } else { ends[row - 1] }) {
      (above_left, above) = (owners.get((row - 1, column - 1)), owners.get((row - 1, column)))
      (left, here) = (owners.get((row, column - 1)), owners.get((row, column)))
      edges.add(corner(above_left != above, left != here, above_left != left, above != here))
      edges.add((if above != here { "─" } else { " " }).repeat(width))
      labels.add(if left != here { "│ " } else { "  " })
      labels.add((if here is some(index) { tiles[index].label } else { "" }).pad_end(width - 1))
    }

    text.add("{edges.trim_end()}\n")
    if row + 1 < ends.size { text.add("{labels.trim_end()}\n") }
  }

  text
}

// A line never ends in the middle of a board, so a corner has none or at least two.
table corner(up: Bool, down: Bool, left: Bool, right: Bool) -> Str {
  true  | true  | true  | true  => "┼"
  true  | true  | true  | false => "┤"
  true  | true  | false | true  => "├"
  true  | true  | false | false => "│"
  true  | false | true  | true  => "┴"
  true  | false | true  | false => "┘"
  true  | false | false | true  => "└"
  false | true  | true  | true  => "┬"
  false | true  | true  | false => "┐"
  false | true  | false | true  => "┌"
  false | false | true  | true  => "─"
  _     | _     | _     | _     => " "
}
