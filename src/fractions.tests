import ./equations { Shortened, System }
import ./linear

type Nonzero = i8 where it != 0

fn over(numerator: Int, denominator: Int) -> Fraction {
  Fraction(Integer.from_int(numerator), Integer.from_int(denominator))
}

expect over(2, -4) == over(-1, 2)
expect over(0, -7) == over(0, 1)

expect to_whole_numbers([over(1, 2), over(-2, 3), over(3, 4), over(0, 1)]).map(n => "{n}")
  == ["6", "-8", "9", "0"]

test "sums and products follow the school rules" (a: i8, b: Nonzero, c: i8, d: Nonzero) {
  (left, right) = (over(a, b), over(c, d))
  expect Rational {}.add(left, right) == over(Int(a) * d + Int(c) * b, Int(b) * d)
  expect Rational {}.subtract(left, right) == over(Int(a) * d - Int(c) * b, Int(b) * d)
  expect Rational {}.multiply(left, right) == over(Int(a) * c, Int(b) * d)
}

test "a canceler cancels" (a: i8, b: Nonzero, c: Nonzero, d: Nonzero) {
  (number, pivot) = (over(a, b), over(c, d))
  product = Rational {}.multiply(Rational {}.canceler(number, pivot), pivot)
  expect Rational {}.add(number, product) == over(0, 1)
}

test "a solution can outgrow an Int" {
  // Each unknown is -1/2 of the one before.
  var equations = List<List<Size>>()
  for at in 0..100 { equations.push([at, at + 1, at + 1]) }
  system = System { equations, multiplicities: List.filled(101, 1) }
  values =
    to_whole_numbers(linear.solve(Rational {}, Shortened(system)) else panic("there's a solution"))
  expect values == List.filled_by(101, at => Integer.from_int(-2).pow(100 - at))
}

test "there's no solution if the equations force a total of zero" {
  system = System { equations: [[0, 1], [1, 2], [2, 3]], multiplicities: [1, 1, 1, 1] }
  expect linear.solve(Rational {}, Shortened(system)) is none
}
