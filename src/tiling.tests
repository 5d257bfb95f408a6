import ./placements { Pose }
import ./reader
import ./samples { rectangle }

fn flat(anchor: Square) -> Placement { Placement { piece: 0, pose: Pose {}, anchor } }

fn upright(anchor: Square) -> Placement {
  Placement { piece: 0, pose: Pose { quarter_turns: 1 }, anchor }
}

fn tiles_2_by_2(options: Str, tiles: [Placement]) -> Bool {
  check(reader.read(rectangle(2, 2) + "piece domino {options}\n##"), tiles)
}

expect tiles_2_by_2("", [flat((0, 0)), flat((1, 0))])
expect tiles_2_by_2("x2", [upright((0, 0)), upright((0, 1))])

test "a gap, an overlap and an overhang are each refused" {
  expect not tiles_2_by_2("", [flat((0, 0))])
  expect not tiles_2_by_2("", [flat((0, 0)), flat((1, 0)), upright((0, 0))])
  expect not tiles_2_by_2("", [flat((0, 0)), upright((1, 0)), upright((1, 1))])
}

test "a forbidden turn, a wrong count and an unknown piece are each refused" {
  expect not tiles_2_by_2("fixed", [upright((0, 0)), upright((0, 1))])
  expect not tiles_2_by_2(each("x1", "x3"), [flat((0, 0)), flat((1, 0))])
  expect not tiles_2_by_2("", [flat((0, 0)), Placement { ..flat((1, 0)), piece: 1 }])
}

test "an 'up to' count refuses only too many copies" {
  tiles = [flat((0, 0)), flat((1, 0))]
  expect tiles_2_by_2(each("x<=2", "x<=3"), tiles)
  expect not tiles_2_by_2("x<=1", tiles)
}
