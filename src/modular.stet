// Arithmetic modulo a small prime, or a power of one.
import ./linear { Arithmetic }

pub type PrimePower = Int
  where it is 2 | 3 | 4 | 5 | 7 | 8 | 9 | 11 | 13 | 16 | 17 | 19 | 23 | 25 | 27 | 29 | 31 | 32

pub const moduli: List<PrimePower> = List.filled_by(33, n => n).filter_map(n => PrimePower.of(n))

pub data Modular { modulus: PrimePower }

pub Modular is Arithmetic {
  fn of(self, whole: Int) -> Int { whole.floor_mod(@modulus) }
  fn add(self, a: Int, b: Int) -> Int { (a + b) % @modulus }
  fn subtract(self, a: Int, b: Int) -> Int { (a - b).floor_mod(@modulus) }
  fn multiply(self, a: Int, b: Int) -> Int { a * b % @modulus }
  fn rank(self, a: Int) -> Int { a.gcd(@modulus) }
  fn annihilator(self, pivot: Int) -> Int { @modulus / pivot.gcd(@modulus) % @modulus }

  fn canceler(self, a: Int, pivot: Int) -> Int {
    for x in 0..@modulus {
      if (a + x * pivot) % @modulus == 0 { return x }
    }

    panic("the pivot divides the number")
  }
}
