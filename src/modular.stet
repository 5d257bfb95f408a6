// Arithmetic modulo a number, and solving modulo the small primes and their powers.
import ./equations { Shortened }
import ./linear { Arithmetic }

pub type PrimePower = Int
  where it is 2 | 3 | 4 | 5 | 7 | 8 | 9 | 11 | 13 | 16 | 17 | 19 | 23 | 25 | 27 | 29 | 31 | 32

pub const moduli: List<PrimePower> = List.filled_by(33, n => n).filter_map(n => PrimePower.of(n))

// Every one of the moduli divides this.
const common_multiple = 32 * 27 * 25 * 7 * 11 * 13 * 17 * 19 * 23 * 29 * 31

// Returns the smallest of the moduli that has a solution, with a value for each unknown.
pub fn solve(system: Shortened) -> (PrimePower, List<Int>)? {
  // Solving in all of the moduli at once shows which primes are worth trying. Usually none is.
  var in_every_total = common_multiple
  for solution in linear.basis(Modular { modulus: common_multiple }, system) {
    in_every_total = in_every_total.gcd(solution.total)
  }

  for modulus in moduli {
    if (common_multiple / in_every_total).gcd(modulus) == 1 { continue }
    if linear.solve(Modular { modulus }, system) is some(values) { return (modulus, values) }
  }

  none
}

pub type Divisor = Int where 2 <= it < 1 << 62
pub data Modular { modulus: Divisor }

pub Modular is Arithmetic {
  fn of(self, whole: Int) -> Int { whole.floor_mod(@modulus) }
  fn add(self, a: Int, b: Int) -> Int { @subtract(a, @modulus - b) }
  fn subtract(self, a: Int, b: Int) -> Int { a - b + @modulus * Int(a < b) }
  fn multiply(self, a: Int, b: Int) -> Int { Int(i128(a) * b % @modulus) }
  fn rank(self, a: Int) -> Int { a.gcd(@modulus) }
  fn annihilator(self, pivot: Int) -> Int { @modulus / pivot.gcd(@modulus) % @modulus }

  // Of the numbers that would do, this returns the smallest.
  fn canceler(self, a: Int, pivot: Int) -> Int {
    common = pivot.gcd(@modulus)
    @multiply(a / common, @of(-@times_to_reach(pivot, common))) % (@modulus / common)
  }
}

// Returns what to multiply `number` by to leave a remainder of at most `limit`, by Euclid's
// algorithm. That remainder isn't zero, unless `limit` is below the number's rank.
pub fn Modular.times_to_reach(self, number: Int, limit: Int) -> Int {
  var before = (Int(@modulus), 0), now = (number, 1)  // Each is a remainder, and its multiplier.
  while now.0 > limit {
    quotient = before.0 / now.0
    (before, now) = (now, (before.0 - quotient * now.0, before.1 - quotient * now.1))
  }

  now.1
}
