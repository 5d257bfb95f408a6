import tasks
import ./generated { SmallPuzzle }
import ./model
import ./reader
import ./samples { rectangle, tetrominoes }
import ./tiling

fn outcome(text: Str, max_steps: Int = 100_000) -> Outcome {
  puzzle = reader.read(text)
  ended = find_tiling(puzzle, placements.distinct(puzzle), Limit { steps: max_steps })
  if ended is :found(tiles) { expect tiling.check(puzzle, tiles) }
  ended
}

expect outcome(rectangle(8, 8) + "piece T\n###\n.#.") is :found(_)
expect outcome(rectangle(5, 8) + tetrominoes.replace("x1", "x2")) is :found(_)
expect outcome(rectangle(4, 5) + tetrominoes) is :missed(:exhausted)
expect outcome(rectangle(3, 3) + "piece L\n##\n#") is :missed(:exhausted)

test "a count is met exactly, even if another piece could do the job" {
  expect outcome(rectangle(2, 3) + "piece dot\n#\npiece domino x2\n##") is :found(tiles)
    and tiles.size == 4
  expect outcome(rectangle(2, 3) + "piece dot\n#\npiece domino x4\n##") is :missed(:exhausted)
}

test "a filler doesn't crowd out the pieces that have counts" {
  expect outcome(rectangle(10, 10) + "piece dot\n#\npiece domino x49\n##", 100) is :found(_)
  expect outcome(rectangle(2, 3) + "piece dot\n#\npiece domino x9223372036854775807\n##")
    is :missed(:exhausted)
}

test "an 'up to' count may be met or not, but is never passed" {
  text = rectangle(3, 5) + "piece O\n##\n##\npiece dot x<="
  expect outcome(text + "{each(7, 8, Int.max_value())}\n#") is :found(_)
  expect outcome(text + "6\n#") is :missed(:exhausted)
}

test "an 'up to' piece needn't fit, and leaves the exact counts their room" {
  pieces = "piece box x<=2\n##\n##\npiece bar x<=9\n###\npiece domino x3\n##"
  expect outcome(rectangle(1, 6) + pieces) is :found(tiles) and tiles.size == 3
}

test "an 'up to' piece isn't spent while others will do" {
  // Once the only bar is laid, the rest of an even board can't be covered.
  side = each(10, 11)
  expect outcome(rectangle(side, side) + "piece bar x<=1\n###\npiece domino\n##", 1000) is :found(_)
}

test "a supply that's smaller than the board ends the search before it starts" {
  (copies, is_short) = each((2, true), (3, false), (Int.max_value(), false))
  text = rectangle(1, 9) + "piece bar x1\n###\npiece domino x<={copies}\n##"
  expect outcome(text, 0) == if is_short { :missed(:exhausted) } else { :missed(:stopped(0)) }
}

test "the bound is the number of pieces that may be laid" {
  strip = rectangle(1, 6) + "piece domino\n##"
  expect outcome(strip, max_steps: 3) is :found(_)
  max_steps = each(0, 2)
  expect outcome(strip, max_steps) == :missed(:stopped(max_steps))
}

// The bound on steps only bounds the wait if a step doesn't look at the whole board.
test "a step stays quick on a huge board, whether the search goes forward or backs up" {
  set_time_limit(120s)
  (board, pieces, has_tiling) = each(
    (rectangle(1, 400_000), "piece dot\n#", true),
    (rectangle(400_000, 1), "piece dot x400000\n#", true),
    (rectangle(600, 600), "piece domino fixed\n##", true),
    (rectangle(600, 601), "piece domino fixed\n##\npiece bar fixed\n####", false),
  )
  puzzle = reader.read(board + pieces)
  listed = placements.distinct(puzzle)
  ended = tasks.isolated(
    limits: tasks.Limits { cpu: :total(10s), memory: 1 << 30 },
    () => find_tiling(puzzle, listed, Limit { steps: 500_000 }),
  )
  expect if has_tiling { ended is :found(_) } else { ended == :missed(:stopped(500_000)) }
}

test "a search that runs out of work gives the steps that it took" (
  small: SmallPuzzle,
  visits: u8,
) {
  puzzle = small.puzzle()
  listed = placements.distinct(puzzle)
  ended = find_tiling(puzzle, listed, Limit { steps: 100_000, visits })
  steps = if ended is :missed(:stopped(taken)) { taken } else { 100_000 }
  expect find_tiling(puzzle, listed, Limit { steps }) == ended
}

// "Unknown" prints this step, so a change to how work is counted changes what users see.
test "a limit on work bounds the wait however slow the steps are, and ends at a known step" {
  var squares = rectangle(35, 35)
  for side in 1..=15 {
    squares.add("piece s{side} x<=1\n" + ("#".repeat(side) + "\n").repeat(side))
  }

  (text, steps): (Text, Int) = each(
    (squares, 636),
    (rectangle(101, 101) + "piece O\n##\n##\npiece dot x<=5\n#", 2026),
    (rectangle(24, 22) + "piece T\n###\n.#", 87209),
  )
  puzzle = reader.read(text)
  listed = placements.distinct(puzzle)
  ended = tasks.isolated(
    limits: tasks.Limits { cpu: :total(10s), memory: 1 << 30 },
    () => find_tiling(puzzle, listed, Limit { steps: Int.max_value(), visits: 50_000_000 }),
  )
  expect ended == :missed(:stopped(steps))
}

test "a tiling is found whenever trying everything finds one" (small: SmallPuzzle) {
  expect (outcome(small.text()) is :found(_)) == model.can_tile(small.puzzle())
}

test "a counted piece that fits nowhere ends the search before it starts" {
  expect outcome(rectangle(1, 6) + "piece dot\n#\npiece box x1\n##\n##", 0) is :missed(:exhausted)
}
