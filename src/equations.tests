test "an equation that overlaps the one before it gives way to their difference" {
  system = System { equations: [[1, 2, 3, 4], [2, 3, 4, 5], [0, 3]], multiplicities: [] }
  expect Shortened(system).equations == [
    Equation { unknowns: [0, 3], added: 2 },
    Equation { unknowns: [1, 2, 3, 4], added: 4 },
    Equation { unknowns: [5, 1], added: 1 },
  ]
}

test "an equation is only subtracted from one that's solved after it" {
  system = System { equations: [[2, 3, 4, 5], [1, 2, 3, 4]], multiplicities: [] }
  expect Shortened(system).equations.all(equation => equation.added == 4)
}

test "a difference counts each unknown as often as it should" (a: List<u8>, b: List<u8>) {
  (first, second) = (a.map(n => Size(n % 4)).sorted(), b.map(n => Size(n % 4)).sorted())
  Equation { unknowns, added } = difference(first, second)
  expect (second + unknowns[..added]).sorted() == (first + unknowns[added..]).sorted()
  expect not unknowns[..added].any(unknown => unknowns[added..].has(unknown))
}
