import ./equations { Shortened, System }
import ./linear
import ./model

type Unknown = Int where 0 <= it < 4
type Multiplicity = Int where 0 <= it <= 9

fn is_solution(system: System, values: [Int], modulus: Int) -> Bool {
  var total = 0
  for unknown, value in values { total += value * system.multiplicities[unknown] }
  total % modulus != 0
    and system.equations.all(equation => equation.sum(unknown => values[unknown]) % modulus == 0)
}

fn has_solution(system: System, modulus: Int) -> Bool {
  for n in 0..modulus.pow(4) {
    values = List.filled_by(4, unknown => n / modulus.pow(unknown) % modulus)
    if is_solution(system, values, modulus) { return true }
  }

  false
}

test "a solution is found whenever trying all values finds one" (
  equations: [List<Unknown>; 4],
  multiplicities: [Multiplicity; 4],
) {
  modulus: PrimePower = each(2, 3, 4, 8, 9)
  system = System {
    equations: equations.map(equation => equation.map(unknown => Size(unknown))),
    multiplicities: multiplicities.map(n => Int(n)),
  }

  if linear.solve(Modular { modulus }, Shortened(system)) is some(values) {
    expect is_solution(system, values, modulus)
  } else {
    expect not has_solution(system, modulus)
  }
}

expect moduli.map(modulus => Int(modulus)) == model.moduli

test "each modulus keeps the promises that the solver relies on, for all numbers" {
  arithmetic = Modular { modulus: each(moduli) }
  modulus = Int(arithmetic.modulus)
  for pivot in 1..modulus {
    annihilator = arithmetic.annihilator(pivot)
    multiples = List.filled_by(modulus, times => times * annihilator % modulus)
    for x in 0..modulus {
      expect multiples.has(x) == (x * pivot % modulus == 0)
      if x != 0 and arithmetic.rank(pivot) <= arithmetic.rank(x) {
        smallest = List.filled_by(modulus, n => n).first_where(n => (x + n * pivot) % modulus == 0)
        expect arithmetic.canceler(x, pivot) == smallest
      }
    }
  }
}

// How often each unknown is in an equation. Powers of small primes make for awkward pivots.
type Factor = Int where it is 0 | 1 | 2 | 3 | 4 | 5 | 6 | 8 | 9 | 16 | 25
type Row = [Factor; 5]

test "in every modulus, a solution is found whenever elimination says there's one" (
  rows: [Row; 6],
  total: Row,
) {
  factors = rows.map(row => row.map(factor => Int(factor)))
  system = System {
    equations: factors.map(row => List.filled_by(5, at => List.filled(row[at], Size(at))).join([])),
    multiplicities: total.map(factor => Int(factor)),
  }

  for modulus in moduli {
    solution = linear.solve(Modular { modulus }, Shortened(system))
    expect (solution is none) == model.is_combination(system.multiplicities, factors, modulus)
    if solution is some(values) { expect is_solution(system, values, modulus) }
  }

  smallest =
    moduli.first_where(modulus => not model.is_combination(system.multiplicities, factors, modulus))
  expect solve(Shortened(system))?.0 == smallest
}

expect moduli.all(modulus => common_multiple % modulus == 0)

test "in the common multiple, a pivot that doesn't divide a number leaves one of lower rank" (
  a: u64,
  b: u64,
  scales: [Factor; 2],
) {
  arithmetic = Modular { modulus: common_multiple }
  number = arithmetic.multiply(Int(a % common_multiple), scales[0])
  pivot = arithmetic.multiply(Int(b % common_multiple), scales[1])
  if pivot == 0 { return }
  left = arithmetic.add(number, arithmetic.multiply(arithmetic.canceler(number, pivot), pivot))
  expect left == number % arithmetic.rank(pivot)
}

test "an equation is solved in the common multiple though no factor divides the others" {
  // 6x + 10y + 15z is zero, and so is x + y + z.
  first = List.filled(6, Size(0)) + List.filled(10, Size(1)) + List.filled(15, Size(2))
  system = System { equations: [first, [0, 1, 2]], multiplicities: [1, each(1, 2, 31, 33), 1] }
  expect solve(Shortened(system))?.0
    == moduli.first_where(m => linear.solve(Modular { modulus: m }, Shortened(system)) is not none)
}

test "a power of a prime can solve what the prime can't" {
  // 4x is zero, and 2x isn't.
  system = System { equations: [[0, 0, 0, 0]], multiplicities: [2] }
  expect linear.solve(Modular { modulus: 2 }, Shortened(system)) is none
  expect linear.solve(Modular { modulus: 4 }, Shortened(system)) == [1]
  expect linear.solve(Modular { modulus: 8 }, Shortened(system)) == [2]
}

test "the solution with the fewest different values is chosen, and then the most zeros" {
  // Either the first two unknowns are opposite, or the last three are equal.
  mixed = System { equations: [[0, 1], [2, 3, 3], [3, 4, 4]], multiplicities: [1, 0, 1, 0, 0] }
  expect linear.solve(Modular { modulus: 3 }, Shortened(mixed)) == [0, 0, 1, 1, 1]

  uneven = System { equations: [[0, 1]], multiplicities: [1, 0, 1] }
  expect linear.solve(Modular { modulus: 2 }, Shortened(uneven)) == [0, 0, 1]
}
