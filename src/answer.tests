import ./model { SmallPuzzle, rectangle }
import ./reader

fn answer_to(text: Str, max_steps: Int = 1000) -> Answer { solve(reader.read(text), max_steps) }

test "a proof needs no search" {
  expect answer_to(rectangle(3, 3) + "piece domino\n##", max_steps: 0) is :impossible(_)
}

test "with no proof and no tiling, the answer is unknown" {
  expect answer_to(rectangle(2, 2) + "piece domino\n##", max_steps: 1) is :unknown(:out_of_steps)
  expect answer_to(rectangle(3, 3) + "piece L\n##\n#") is :unknown(:exhausted)
}

test "the answer agrees with trying everything" (small: SmallPuzzle) {
  can_tile = model.can_tile(small.puzzle())
  match answer_to(small.text(), max_steps: 1_000_000) {
    :tiled(_) => expect can_tile
    :impossible(_) => expect not can_tile
    :unknown(end) => expect end == :exhausted and not can_tile
  }
}
