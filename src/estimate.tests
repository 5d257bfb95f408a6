import ./placements
import ./reader
import ./samples { rectangle }
import ./unknowns { Unknowns }

fn settled(text: Str) -> Estimate {
  puzzle = reader.read(text)
  inequalities = Inequalities(puzzle, placements.distinct(puzzle), Unknowns(puzzle, _ => true))
  var estimate = Estimate(inequalities)
  for _ in 0..1000 { estimate.improve(inequalities) }
  estimate
}

test "the estimate comes to a valid numbering" {
  estimate = settled(rectangle(3, 3) + "piece L\n##\n#")
  for at, sevenths in [2.0, -1.0, 2.0, -1.0, -1.0, -1.0, 2.0, -1.0, 2.0] {
    expect estimate.values[at].is_near(sevenths / 7.0, 1e-6)
  }

  expect not estimate.is_even()
}

test "a board that can be tiled is covered evenly" {
  pieces = each("piece L\n##\n#", "piece L x5\n##\n#\npiece domino\n##\npiece dot x1\n#")
  expect settled(rectangle(6, 6) + pieces).is_even()
}

test "an 'up to' piece may be used less than its count, but not more" {
  (copies, is_enough) = each((8, false), (9, true), (20, true))
  pieces = "piece O\n##\n##\npiece dot x<={copies}\n#\npiece long x<=1\n######"
  expect settled(rectangle(5, 5) + pieces).is_even() == is_enough
}
