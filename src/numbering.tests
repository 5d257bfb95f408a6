import ./reader
import ./samples { rectangle }

// Checks a numbering whose weights are given in reading order.
fn proves(text: Str, weights: [Int], shares: [Int], kind: Kind = :exact) -> Bool {
  puzzle = reader.read(text)
  var numbering = Numbering { weights: Map(), shares: shares.map(n => Integer.from_int(n)), kind }

  for at, number in weights {
    numbering.weights[puzzle.board.key_at(at)] = Integer.from_int(number)
  }

  numbering.check(puzzle)
}

const tee = "board\n###\n.#.\n"

expect proves(tee + "piece domino\n##", [1, -1, 1, 1], [0])
expect proves(rectangle(1, 3) + "piece domino\n##", [1, 1, 1], [0], :modulo(2))
expect proves(rectangle(1, 4) + "piece domino x1\n##", [1, 1, 1, 1], [2])

test "a numbering has to hold for the turns that are allowed" {
  expect proves(tee + "piece domino fixed\n##", [0, 0, 0, 1], [0])
  expect not proves(tee + "piece domino\n##", [0, 0, 0, 1], [0])
}

test "a numbering has to hold for the flips that are allowed" {
  board = "board\n##.\n.##\n"
  expect proves(board + "piece S no-flips\n.##\n##.", [1, 0, 0, 0], [0])
  expect not proves(board + "piece S\n.##\n##.", [1, 0, 0, 0], [0])
}

test "the board's total has to differ from the pieces'" {
  expect not proves(tee + "piece domino\n##", [1, 1, 1, 1], [0], :modulo(2))
  expect not proves(rectangle(1, 4) + "piece domino x2\n##", [1, 1, 1, 1], [2])
}

test "a piece with no count has to cover zero" {
  expect not proves(rectangle(1, 4) + "piece domino\n##", [1, 1, 1, 1], [2])
}

test "every square and every piece needs a number" {
  expect not proves(tee + "piece domino\n##", [1, -1, 1], [0])
  expect not proves(tee + "piece domino\n##", [1, -1, 1, 1], [])
}

const corners: List<Int> = [2, -1, 2, -1, -1, -1, 2, -1, 2]

test "a piece may cover less than its share, but only in an 'at most' proof" {
  expect proves(rectangle(3, 3) + "piece L\n##\n#", corners, [0], :at_most)
  expect not proves(rectangle(3, 3) + "piece L\n##\n#", corners, [0], :exact)
}

test "no turn or flip may cover more than the limit" {
  expect proves(tee + "piece domino fixed\n##", [0, -1, 0, 2], [0], :at_most)
  expect not proves(tee + "piece domino\n##", [0, -1, 0, 2], [0], :at_most)
  board = "board\n##.\n.##\n"
  expect proves(board + "piece S no-flips\n.##\n##.", [1, 0, 0, 0], [0], :at_most)
  expect not proves(board + "piece S\n.##\n##.", [1, 0, 0, 0], [0], :at_most)
}

test "the board has to total more than the limits, and not the same or less" {
  (copies, is_ahead) = each((2, false), (3, false), (4, true))
  text = rectangle(1, 3) + "piece peg x{copies}\n#\npiece dot\n#"
  expect proves(text, [-1, -1, -1], [-1, 0], :at_most) == is_ahead
}

test "a piece with no count has a limit of zero" {
  expect not proves(rectangle(1, 2) + "piece dot\n#", [1, 1], [1], :at_most)
}

test "an 'up to' piece has to cover zero, in whole numbers or with a modulus" {
  // Each would be a proof for exactly three dominoes, but two tile the board.
  text = rectangle(1, 4) + "piece domino x<=3\n##"
  expect not proves(text, [1, 1, 1, 1], [2], each(Kind.exact, :modulo(3)))
  expect proves(tee + "piece domino x<=3\n##", [1, -1, 1, 1], [0])
}

test "the board has to total more than all the copies of an 'up to' piece" {
  copies = each(1..=5)
  expect proves(rectangle(1, 3) + "piece dot x<={copies}\n#", [1, 1, 1], [1], :at_most)
    == (copies < 3)
}

test "an 'up to' piece's limit can't be negative, since its copies may be left out" {
  text = rectangle(1, 3) + "piece peg x<=4\n#\npiece dot\n#"
  expect not proves(text, [-1, -1, -1], [-1, 0], :at_most)
}

test "an 'up to' piece may cover a fixed number, but only if every copy is needed" {
  (spare, is_needed) = each(("", true), ("piece dot\n#", false), ("piece long x<=1\n#####", false))
  text = "board\n##.##\npiece bar x<=1\n###\npiece peg x<=1\n#\n" + spare
  shares: List<Int> = if is_needed { [1, 0] } else { [1, 0, 0] }
  expect proves(text, [0, 0, 0, 0], shares, each(Kind.exact, :modulo(2))) == is_needed
}
