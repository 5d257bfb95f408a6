// Each row has its factors, and then its limit.
fn program_of(gains: [Int], rows: [List<Int>]) -> Program {
  Program {
    columns: List.filled_by(gains.size, at => Column {
      gain: gains[at],
      entries: List.filled_by(rows.size, row => Entry { row, factor: rows[row][at] }),
    }),
    limits: rows.map(row => Size(row[gains.size])),
  }
}

fn whole(numbers: [Integer]) -> List<Int> {
  numbers.map(number => number.to_int() else panic("a small number"))
}

test "the prices of a textbook program" {
  program = program_of([3, 5], [[1, 0, 4], [0, 2, 12], [3, 2, 18]])
  expect solve(program) is :prices(prices) and whole(prices) == [0, 9, 6]  // These are sixths.
}

test "Beale's program, on which the plain method goes round in circles" {
  program = program_of([3, -80, 2, -24], [[1, -32, -4, 36, 0], [1, -24, -1, 6, 0], [0, 0, 1, 0, 1]])
  expect solve(program) is :prices(prices) and whole(prices) == [0, 3, 5]
}

test "numbers may outgrow an Int" {
  huge = Int.max_value()
  square = Integer.from_int(huge).pow(2)
  expect solve(program_of([huge, huge], [[huge, 0, 1], [0, huge, 1]])) == :prices([square, square])
}

type Factor = Int where -2 <= it <= 2
type Limit = Int where 0 <= it <= 2

// Returns what the limits cost and what that's divided by, once the prices are scaled down as far
// as the columns allow. Returns none if no scale pays for every column.
fn cost_of(program: Program, prices: [Int]) -> (Int, Int)? {
  costs = program.columns.map(column => column.entries.sum(each => each.factor * prices[each.row]))
  var paid = 1, gained = 0
  for at, column in program.columns {
    if column.gain > 0 and column.gain * paid > gained * costs[at] {
      (paid, gained) = (costs[at], column.gain)
    }
  }

  if paid <= 0 { return none }
  for at, column in program.columns {
    if costs[at] * gained < column.gain * paid { return none }
  }

  (List.filled_by(prices.size, row => prices[row] * program.limits[row]).sum() * gained, paid)
}

test "no small prices do better, and an unbounded answer gains for nothing" (
  gains: [Factor; 4],
  factors: [[Factor; 4]; 3],
  limits: [Limit; 3],
) {
  rows = List.filled_by(3, row => factors[row].map(factor => Int(factor)) + [Int(limits[row])])
  program = program_of(gains.map(gain => Int(gain)), rows)
  match solve(program) {
    :prices(prices) => {
      expect prices.all(price => not price.negative)
      (cost, divisor) = cost_of(program, whole(prices)) else panic("the prices pay for everything")
      for digits in 0..1000 {
        (other, by) = cost_of(program, [digits / 100, digits / 10 % 10, digits % 10]) else continue
        expect cost * by <= other * divisor
      }
    }
    :unbounded(found) => {
      amounts = whole(found)
      expect amounts.all(amount => amount >= 0)
      expect List.filled_by(4, at => amounts[at] * gains[at]).sum() > 0
      expect rows.all(row => List.filled_by(4, at => amounts[at] * row[at]).sum() <= 0)
    }
  }
}
