// Solves a linear program exactly, by the revised simplex method.
//
// Every number is kept as a multiple of one denominator, the determinant of the basis. So each
// division comes out whole, and no fraction ever has to be reduced.
import big { Integer }

pub data Entry { row: Size, factor: Int }
pub data Column { gain: Int, entries: List<Entry> }

// Asks for the amounts of the columns, none negative, that gain most while each row stays within
// its limit.
pub data Program { columns: List<Column>, limits: List<Size> }

// Both lists are scaled up to whole numbers.
pub type Outcome =
  // A price for each row, none negative. No column gains more than its entries cost, and the limits
  // cost as little as that allows.
  | prices(List<Integer>)
  // An amount of each column that gains something and adds to no row.
  | unbounded(List<Integer>)

// Each row has its basic column's amount, and then its part of the basis's inverse. One more row
// has the gain so far, and then the prices.
type Tableau { rows: List<List<Integer>>, basis: List<Size>, denominator: Integer }

// How many improving columns are compared closely at each step.
const shortlist = 30

pub fn solve(program: Program) -> Outcome {
  size = program.limits.size
  slacks = List.filled_by(size, row => Column { gain: 0, entries: [Entry { row, factor: 1 }] })
  columns = program.columns + slacks
  var tableau = Tableau(program)
  while tableau.entering(columns) is some(entering) {
    rates = tableau.rates(columns[entering])
    leaving = tableau.leaving(rates) else {
      var amounts = List.filled(columns.size, Integer.from_int(0))
      amounts[entering] = tableau.denominator
      for row, column in tableau.basis { amounts[column] = rates[row].neg() }
      return :unbounded(amounts[..program.columns.size])
    }

    tableau.pivot(leaving, rates)
    tableau.basis[leaving] = entering
  }

  :prices(tableau.rows[size][1..])
}

// Starts with nothing but the slack in each row.
fn Tableau.new(program: Program) -> Tableau {
  size = program.limits.size
  var rows = List.filled(size + 1, List.filled(size + 1, Integer.from_int(0)))
  for row, limit in program.limits {
    rows[row][0] = Integer.from_int(limit)
    rows[row][row + 1] = Integer.from_int(1)
  }

  basis = List.filled_by(size, row => Size(program.columns.size + row))
  Tableau { rows, basis, denominator: Integer.from_int(1) }
}

// Returns how fast a row's first number falls as more of the column is taken.
fn Tableau.rate(self, row: Size, column: Column) -> Integer {
  var sum = @denominator.mul_int(if row == @basis.size { -column.gain } else { 0 })
  for entry in column.entries {
    number = @rows[row][entry.row + 1]
    if not number.is_zero() { sum = sum.add(number.mul_int(entry.factor)) }
  }

  sum
}

fn Tableau.rates(self, column: Column) -> List<Integer> {
  List.filled_by(@rows.size, row => @rate(row, column))
}

// Of the columns that gain fastest, returns the one that changes the others least for its gain.
// That takes far fewer steps than the fastest would.
fn Tableau.entering(self, columns: [Column]) -> Size? {
  var improving = List<(Size, Integer)>()
  for at, column in columns {
    rate = @rate(@basis.size, column)
    if rate.negative { improving.push((at, rate)) }
  }

  improving.sort_with((a, b) => a.1.compare(b.1) < 0)
  steepest = try improving.first_items(shortlist).min_by(((at, rate)) => {
    length = @rates(columns[at]).sum(each => squared_ratio(each, rate))
    length + squared_ratio(@denominator, rate)
  })

  steepest.0
}

// This only guides a choice, so a ratio that's too large for a float may as well be infinite.
fn squared_ratio(a: Integer, b: Integer) -> F64 {
  (a.divide_to_float(b) else F64.infinity()).powi(2)
}

// Returns the row whose amount reaches zero first, or none if no amount falls.
fn Tableau.leaving(self, rates: [Integer]) -> Size? {
  var first: Size? = none
  for row in 0..@basis.size {
    if rates[row].sign() <= 0 { continue }
    if first is some(other) and @runs_out_before(other, row, rates) { continue }
    first = row
  }

  first
}

// Ties are very common. Breaking them by the rest of the row means that no basis comes up twice, so
// the method always ends.
fn Tableau.runs_out_before(self, a: Size, b: Size, rates: [Integer]) -> Bool {
  for at, number in @rows[a] {
    order = number.mul(rates[b]).compare(@rows[b][at].mul(rates[a]))
    if order != 0 { return order < 0 }
  }

  panic("no two rows of an inverse are in proportion")
}

fn Tableau.pivot(edit self, leaving: Size, rates: [Integer]) {
  pivot_row = copy @rows[leaving]
  for row in 0..@rows.size {
    if row == leaving { continue }
    for at, other in pivot_row {
      edit number = @rows[row][at]
      if number.is_zero() and (other.is_zero() or rates[row].is_zero()) { continue }
      multiple = number.mul(rates[leaving]).sub(other.mul(rates[row]))
      number = (multiple.div_rem_truncated(@denominator) else panic("a pivot isn't zero")).quotient
    }
  }

  @denominator = rates[leaving]
}
