// Exact arithmetic on fractions of any size.
import big { Integer }
import ./linear { Arithmetic }

// A fraction is kept in lowest terms with a positive denominator, so `==` compares values.
pub type Fraction { numerator: Integer, denominator: Integer }

fn Fraction.new(take numerator: Integer, take denominator: Integer) -> Fraction {
  if denominator.to_int() == 1 { return Fraction { numerator, denominator } }
  common = gcd(numerator, denominator).mul_int(denominator.sign())
  Fraction { numerator: divide(numerator, common), denominator: divide(denominator, common) }
}

fn gcd(a: Integer, b: Integer) -> Integer { a.magnitude.gcd(b.magnitude).to_integer() }

fn divide(multiple: Integer, divisor: Integer) -> Integer {
  (multiple.div_rem_floor(divisor) else panic("a denominator isn't zero")).quotient
}

pub data Rational {}

pub Rational is Arithmetic {
  fn of(self, whole: Int) -> Fraction { Fraction(Integer.from_int(whole), Integer.from_int(1)) }

  fn add(self, a: Fraction, b: Fraction) -> Fraction {
    if a.denominator == b.denominator {
      return Fraction(a.numerator.add(b.numerator), copy a.denominator)
    }

    numerator = a.numerator.mul(b.denominator).add(b.numerator.mul(a.denominator))
    Fraction(numerator, a.denominator.mul(b.denominator))
  }

  fn subtract(self, a: Fraction, b: Fraction) -> Fraction {
    @add(a, Fraction { ..b, numerator: b.numerator.neg() })
  }

  fn multiply(self, a: Fraction, b: Fraction) -> Fraction {
    Fraction(a.numerator.mul(b.numerator), a.denominator.mul(b.denominator))
  }

  fn rank(self, _a: Fraction) -> Int { 0 }
  fn annihilator(self, _pivot: Fraction) -> Fraction { @of(0) }

  fn canceler(self, a: Fraction, pivot: Fraction) -> Fraction {
    Fraction(a.numerator.mul(pivot.denominator).neg(), a.denominator.mul(pivot.numerator))
  }
}

// Multiplies the fractions by their least common denominator.
pub fn to_whole_numbers(fractions: [Fraction]) -> List<Integer> {
  var common = Integer.from_int(1)
  for fraction in fractions {
    common = common.mul(divide(fraction.denominator, gcd(common, fraction.denominator)))
  }

  fractions.map(fraction => fraction.numerator.mul(divide(common, fraction.denominator)))
}

// Divides the numbers, which can't all be zero, by their greatest common divisor.
pub fn without_common_factor(numbers: [Integer]) -> List<Integer> {
  var common = Integer.from_int(0)
  for number in numbers {
    common = gcd(common, number)
    if common.to_int() == 1 { return numbers }
  }

  numbers.map(number => divide(number, common))
}
