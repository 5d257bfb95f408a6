// Solves equations in whole numbers.
//
// With large pieces, fractions grow to hundreds of digits on the way to an answer that's small. So
// this solves modulo a huge prime, and recovers whole numbers from the remainders. Fractions are
// only used if that doesn't settle it.
import big { Integer }
import ./equations { Shortened }
import ./fractions { Rational }
import ./linear { Entry, Solution }
import ./modular { Modular }

const prime = (1 << 62) - 57
const arithmetic = Modular { modulus: prime }

// No equation is long enough for numbers this small to add up to the prime. So where their sum is
// zero modulo the prime, it's zero.
const small = 1 << 30

pub type Remainders { system: read Shortened, basis: List<Solution<Int>> }

pub fn Remainders.new(system: Shortened) -> Remainders {
  Remainders { system, basis: linear.basis(arithmetic, system) }
}

// Returns values that are equal just where those of `solve` are, but for a freak coincidence. It's
// quick even where `solve` isn't.
pub fn Remainders.preview(self) -> List<Int>? {
  solution = try linear.plainest(arithmetic, @basis)
  linear.all_values(arithmetic, solution.entries, @system)
}

// Returns a value for each unknown, with no common factor, or none if there's no solution.
pub fn Remainders.solve(self) -> List<Integer>? {
  if linear.plainest(arithmetic, @basis) is some(solution) {
    if in_small_numbers(solution) is some(entries) {
      return linear.all_values(arithmetic, entries, @system).map(value => Integer.from_int(value))
    }
  } else if @basis.all(solution => @totals_exactly_zero(solution)) {
    // Whole numbers have no more independent solutions than remainders do, so these are all.
    return none
  }

  fractions.to_whole_numbers(try linear.solve(Rational {}, @system))
}

// Says whether the solution comes from one in small whole numbers whose total is zero.
fn Remainders.totals_exactly_zero(self, solution: Solution<Int>) -> Bool {
  entries = in_small_numbers(solution) else return false
  var total: i128 = 0
  for entry in entries {
    total += i128(entry.value) * @system.multiplicities[entry.unknown]
  }

  total == 0
}

// Takes each remainder for a fraction, and multiplies them all by their common denominator. Returns
// none unless every one of them then comes out small.
fn in_small_numbers(solution: Solution<Int>) -> List<Entry<Int>>? {
  var common = 1
  for entry in solution.entries {
    value = arithmetic.multiply(entry.value, common)
    if as_small(value) is not none { continue }
    common = try common.checked_mul(arithmetic.times_to_reach(value, small).abs())
    if common > small { return none }
  }

  var entries = List<Entry<Int>>()
  for entry in solution.entries {
    entries.push(Entry { ..entry, value: try as_small(arithmetic.multiply(entry.value, common)) })
  }

  entries
}

fn as_small(remainder: Int) -> Int? {
  if remainder <= small {
    remainder
  } else if prime - remainder <= small {
    remainder - prime
  } else {
    none
  }
}
