import ./reader
import ./samples { rectangle }

// Checks a cover whose heights are given in the order of the list of placements.
fn covers(text: Str, heights: [Int], depth: Int) -> Bool {
  puzzle = reader.read(text)
  listed = placements.distinct(puzzle)
  piles = List.filled_by(heights.size, at => Pile {
    placement: listed[at],
    height: Integer.from_int(heights[at]),
  })

  Cover { piles, depth: Integer.from_int(depth) }.check(puzzle)
}

test "every square has to be covered to the same depth, which isn't zero" {
  text = rectangle(2, 2) + "piece L\n##\n#"
  expect covers(text, [1, 1, 1, 1], depth: 3)
  expect not covers(text, [1, 1, 1, 2], depth: 3)
  expect not covers(text, [0, 0, 0, 0], depth: 0)
}

test "no pile is negative" {
  text = rectangle(1, 2) + "piece dot\n#\npiece domino\n##"
  expect covers(text, [1, 1, 1], depth: 2)
  expect not covers(text, [-1, -1, 3], depth: 2)
}

test "each layer has the counted copies, on average" {
  text = rectangle(1, 2) + "piece dot x1\n#\npiece domino\n##"
  expect covers(text, [1, 1, 1], depth: 2)
  expect not covers(text, [1, 1, 2], depth: 3)
}

test "each layer has no more than an 'up to' count, on average" {
  text = rectangle(1, 2) + "piece dot x<=1\n#\npiece domino\n##"
  expect covers(text, [0, 0, 1], depth: 1)
  expect covers(text, [1, 1, 1], depth: 2)
  expect not covers(text, [2, 2, 1], depth: 3)
}
