// Solves for unknowns such that some sums of them are zero, and one weighted sum isn't.
//
// A board has far more placements than squares, so most equations say nothing new. The solver
// therefore keeps the general solution of the equations so far, with each unknown written in terms
// of free parameters, and not the equations themselves. Trying an equation is then one short sum,
// and if that isn't already zero, one parameter is solved for and replaced.
import ./equations { Equation, Shortened }

pub trait Arithmetic {
  type Number: Key + Copy + Owned
  of(self, whole: Int) -> Self.Number
  add(self, a: Self.Number, b: Self.Number) -> Self.Number
  subtract(self, a: Self.Number, b: Self.Number) -> Self.Number
  multiply(self, a: Self.Number, b: Self.Number) -> Self.Number

  // Of some nonzero numbers, one with the lowest rank makes the best pivot. In a field, or modulo a
  // power of a prime, it divides all the others.
  rank(self, a: Self.Number) -> Int

  // Returns an x for which a + x * pivot is zero, or failing that has a lower rank than the pivot.
  canceler(self, a: Self.Number, pivot: Self.Number) -> Self.Number

  // Returns the number whose multiples are the x for which x * pivot is zero. In a field, it's
  // zero.
  annihilator(self, pivot: Self.Number) -> Self.Number
}

// A sum of these is kept in order of parameter, with no zero factor.
data Term<N> { parameter: Size, factor: N }

type General<N> {
  values: List<List<Term<N>>>,  // What each unknown equals.
  users: List<Set<Size>>,       // For each parameter, the unknowns that may still mention it.
}

// A solution of the equations, whatever its total. It lists the unknowns that aren't zero.
pub data Solution<N> { entries: List<Entry<N>>, total: N }
pub data Entry<N> { unknown: Size, value: N }

// Returns a value for each unknown, or none if there's no solution.
pub fn solve<A: Arithmetic>(arithmetic: A, system: Shortened) -> List<A.Number>? {
  solutions = basis(arithmetic, system)
  solution = try plainest(arithmetic, solutions)
  all_values(arithmetic, solution.entries, system)
}

// Fills in a zero for each unknown that has no entry.
pub fn all_values<A: Arithmetic>(
  arithmetic: A,
  entries: [Entry<A.Number>],
  system: Shortened,
) -> List<A.Number> {
  var values = List.filled(system.multiplicities.size, arithmetic.of(0))
  for entry in entries { values[entry.unknown] = entry.value }
  values
}

// Returns solutions of the equations, of which every other is a combination. So if any has a
// nonzero total, one of these has.
pub fn basis<A: Arithmetic>(arithmetic: A, system: Shortened) -> List<Solution<A.Number>> {
  unknowns = system.multiplicities.size
  var general = General<A.Number> {
    values: List.filled_by(unknowns, at => [Term { parameter: at, factor: arithmetic.of(1) }]),
    users: List.filled_by(unknowns, at => Set.of([Size(at)])),
  }

  var scratch = List.filled(unknowns, arithmetic.of(0))
  for equation in system.equations {
    sum = evaluate(arithmetic, general, equation, edit scratch)
    make_zero(arithmetic, edit general, sum)
  }

  by_parameter(arithmetic, general.values, system.multiplicities)
}

// Returns by how much an equation is out. `factors` has a zero for each parameter, and is left so.
fn evaluate<A: Arithmetic>(
  arithmetic: A,
  general: General<A.Number>,
  equation: Equation,
  edit factors: [A.Number],
) -> List<Term<A.Number>> {
  zero = arithmetic.of(0)
  var touched = List<Size>()
  for at, unknown in equation.unknowns {
    for term in general.values[unknown] {
      edit factor = factors[term.parameter]
      if factor == zero { touched.push(term.parameter) }
      factor = if at < equation.added {
        arithmetic.add(factor, term.factor)
      } else {
        arithmetic.subtract(factor, term.factor)
      }
    }
  }

  var sum = List<Term<A.Number>>()
  for parameter in touched {
    factor = replace(edit factors[parameter], zero)
    if factor != zero { sum.push(Term { parameter, factor }) }
  }

  sum.sort_by(term => term.parameter)
  sum
}

// Narrows the general solution to the cases in which `sum` is zero.
fn make_zero<A: Arithmetic>(
  arithmetic: A,
  edit general: General<A.Number>,
  take sum: List<Term<A.Number>>,
) {
  // The latest parameter is usually in the fewest values.
  while copy sum.min_by(term => (arithmetic.rank(term.factor), -term.parameter)) is some(pivot) {
    // What the pivot's parameter gains, to cancel the others.
    var change = sum.filter(term => term.parameter != pivot.parameter)
    for edit term in change { term.factor = arithmetic.canceler(term.factor, pivot.factor) }
    sum = add_multiple(arithmetic, sum, change, pivot.factor, _ => {})

    // If it didn't divide them all, what's left has a better pivot, as in Euclid's algorithm. If it
    // did, the parameter keeps only the freedom that it has left.
    if sum.size == 1 {
      sum.clear()
      factor = arithmetic.subtract(arithmetic.annihilator(pivot.factor), arithmetic.of(1))
      at = change.partition_point(term => term.parameter < pivot.parameter)
      change.insert(at, Term { parameter: pivot.parameter, factor })
    }

    substitute(arithmetic, edit general, pivot.parameter, change)
  }
}

// Adds `change` to a parameter, wherever it's mentioned.
fn substitute<A: Arithmetic>(
  arithmetic: A,
  edit general: General<A.Number>,
  parameter: Size,
  change: [Term<A.Number>],
) {
  for user in replace(edit general.users[parameter], Set()) {
    factor = factor_of(general.values[user], parameter) else continue
    general.values[user] = add_multiple(arithmetic, general.values[user], change, factor, added => {
      general.users[added].add(user)
    })

    if factor_of(general.values[user], parameter) is not none { general.users[parameter].add(user) }
  }
}

fn factor_of<N: Copy + Owned>(sum: [Term<N>], parameter: Size) -> N? {
  term = try sum.get(sum.partition_point(each => each.parameter < parameter))
  if term.parameter == parameter { term.factor } else { none }
}

// Returns a + b * scale, and passes `on_new` each of its parameters that a doesn't have.
fn add_multiple<A: Arithmetic>(
  arithmetic: A,
  a: [Term<A.Number>],
  b: [Term<A.Number>],
  scale: A.Number,
  on_new: fn(Size),
) -> List<Term<A.Number>> {
  zero = arithmetic.of(0)
  var sum = List<Term<A.Number>>(), next = 0
  sum.reserve(a.size + b.size)
  for term in b {
    while next < a.size and a[next].parameter < term.parameter {
      sum.push(a[next])
      next += 1
    }

    var factor = arithmetic.multiply(term.factor, scale)
    if next < a.size and a[next].parameter == term.parameter {
      factor = arithmetic.add(factor, a[next].factor)
      next += 1
    } else if factor != zero {
      on_new(term.parameter)
    }

    if factor != zero { sum.push(Term { parameter: term.parameter, factor }) }
  }

  sum.extend(a[next..])
  sum
}

// Setting one parameter to 1 and the rest to 0 gives a solution.
fn by_parameter<A: Arithmetic>(
  arithmetic: A,
  take values: List<List<Term<A.Number>>>,
  multiplicities: [Int],
) -> List<Solution<A.Number>> {
  empty = Solution<A.Number> { entries: [], total: arithmetic.of(0) }
  var solutions = List.filled(multiplicities.size, empty)
  for unknown, value in take values {
    multiplicity = arithmetic.of(multiplicities[unknown])
    for term in value {
      edit solution = solutions[term.parameter]
      solution.entries.push(Entry { unknown, value: term.factor })
      solution.total =
        arithmetic.add(solution.total, arithmetic.multiply(term.factor, multiplicity))
    }
  }

  solutions.retain(solution => not solution.entries.is_empty())
  solutions
}

// Of the solutions whose total isn't zero, returns the one with the fewest different values, and
// then the most zeros.
pub fn plainest<A: Arithmetic>(
  arithmetic: A,
  solutions: [Solution<A.Number>],
) -> read Solution<A.Number>? {
  zero = arithmetic.of(0)
  best = try solutions.min_by(solution => if solution.total == zero {
    (true, 0, 0)
  } else {
    (false, Set.of(solution.entries.map(entry => entry.value)).size, solution.entries.size)
  })

  if best.total == zero { none } else { best }
}
