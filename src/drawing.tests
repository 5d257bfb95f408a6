test "numbers line up, and a gap is left blank" {
  weights = Map.of_pairs([
    ((0, 1), Integer.from_int(-10)),
    ((2, 0), Integer.from_int(0)),
    ((2, 2), Integer.from_int(7)),
  ])
  expect numbered(Set.of(weights.keys()), weights) == "      -10\n\n    0       7\n"
}

test "tiles are outlined, even if they're alike or surround a hole" {
  tiles = [
    Tile { squares: [(0, 0), (0, 1), (1, 0)], label: "L" },
    Tile { squares: [(0, 2), (1, 2)], label: "d" },
    Tile { squares: [(2, 1), (2, 2)], label: "d" },
  ]
  board = Set.of(tiles.flat_map(tile => tile.squares).sorted())
  expect outlined(board, tiles) == """
      ┌───────┬───┐
      │ L   L │ d │
      │   ┌───┤   │
      │ L │   │ d │
      └───┼───┴───┤
          │ d   d │
          └───────┘

    """
}
