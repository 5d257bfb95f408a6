import ./equations { System }

// Checks that the answer is the one that fractions give, and that the preview has its pattern.
fn compare_with_fractions(system: System) {
  shortened = Shortened(system)
  expected = linear.solve(Rational {}, shortened).map(values => fractions.to_whole_numbers(values))
  remainders = Remainders(shortened)
  expect remainders.solve() == expected
  expect remainders.preview().map(values => values.map(value => values.find(value)))
    == expected.map(values => values.map(value => values.find(value)))
}

type Factor = Int where 0 <= it <= 12

test "the solution is the one that fractions give" (rows: List<[Factor; 6]>, total: [Factor; 6]) {
  equations = rows.first_items(6).map(row => {
    List.filled_by(6, at => List.filled(row[at], Size(at))).join([])
  })

  compare_with_fractions(System { equations, multiplicities: total.map(factor => Int(factor)) })
}

// Each unknown is -1/2 of the one before, or else -2 times it.
fn chain(links: Size, is_halving: Bool) -> List<List<Size>> {
  List.filled_by(links, at => [Size(at), Size(at + Int(is_halving)), Size(at + 1)])
}

test "numbers that are too large to recover are solved for in fractions" {
  links = each(29, 30, 31, 32, 61, 62, 63, 100)
  equations = chain(links, is_halving: each(true, false))
  compare_with_fractions(System { equations, multiplicities: List.filled(links + 1, 1) })
}

test "there's no solution if the total is zero, however large the numbers are" {
  links = each(3, 100)
  multiplicities = List.filled_by(links + 1, at => if at < 2 { at + 1 } else { 0 })
  system = Shortened(System { equations: chain(links, is_halving: true), multiplicities })
  expect Remainders(system).solve() is none
}

test "a solution isn't lost when its total is a multiple of the prime" {
  system = Shortened(System { equations: [[1]], multiplicities: [prime, 1] })
  expect Remainders(system).solve() == [Integer.from_int(1), Integer.from_int(0)]
}
