// Looks for an "at most" numbering with small numbers, by rounding ever better estimates.
import ./equations { System }
import ./estimate { Estimate }
import ./unknowns { Inequalities, Unknowns }
import ./work { Budget }

// `found` has a weight for each square.
pub type Outcome = found(List<Int>) | missed(Miss)

// Why no numbering was found: there seems to be none, or the work ran out.
pub type Miss = not_found | gave_up

// The inequalities, with what rounding needs to know about them.
type Problem {
  system: read System,
  unknowns: read Unknowns,
  users: List<List<Size>>,  // The equations that each unknown is in.
  pass: Int,                // The additions that it takes to go through all of the equations once.
}

// Once there's a numbering, this many looks in a row may fail to find a smaller one.
const patience = 4

// A wild estimate of a counted piece's limit is dropped, before it can overflow a sum.
const max_value = 1 << 32

pub fn find_weights(inequalities: Inequalities, take budget: Budget) -> Outcome {
  problem = Problem(inequalities)
  var estimate = Estimate(inequalities), best: Outcome = :missed(:gave_up)
  var ceiling = Int.max_value(), steps = 16, misses = 0
  while ceiling > 0 and (best is :missed(_) or misses < patience) {
    for _ in 0..steps {
      budget.spend(2 * problem.pass) catch _ { return best }
      estimate.improve(inequalities)
      if best is :missed(_) and estimate.is_even() { return :missed(:not_found) }
    }

    // A rough estimate isn't worth rounding finely.
    limit = min(ceiling, steps / 4)
    rounded = problem.smallest_rounding(estimate.values, limit, edit budget) catch _ { return best }
    misses += 1
    if rounded is some(weights) {
      ceiling = (weights.map(weight => weight.abs()).max() else panic("there's a square")) - 1
      best = :found(weights)
      misses = 0
    }

    steps *= 2
  }

  best
}

fn Problem.new(inequalities: Inequalities) -> Problem {
  Inequalities { unknowns, system } = inequalities
  var users = List.filled(system.multiplicities.size, List<Size>())
  for at, equation in system.equations {
    for unknown in equation { users[unknown].push(at) }
  }

  pass = users.size + system.equations.sum(equation => equation.size + 2)
  Problem { system, unknowns, users, pass }
}

fn Problem.smallest_rounding(self, values: [F64], limit: Int, edit budget: Budget) -> List<Int>? {
  largest = try @unknowns.for_squares(values).map(value => value.abs()).max()
  var bound = 1
  while bound <= limit {
    targets = values.map(value => value * F64(bound) / largest)
    for bias in [0.5, 0.25, 0.75] {
      if @rounded(targets, bias, bound, edit budget) is some(weights) { return weights }
    }

    bound += 1 + bound / 16
  }

  none
}

type Draft { values: List<Int>, sums: List<Int> }

fn Draft.add(edit self, problem: Problem, unknown: Size, change: Int) {
  @values[unknown] += change
  for user in problem.users[unknown] { @sums[user] += change }
}

// Rounds the targets, lowers squares until no placement covers too much, and then raises whatever
// has room. No square goes beyond `bound`. Returns the weights, if the board still has a lead.
fn Problem.rounded(self, targets: [F64], bias: F64, bound: Int, edit budget: Budget) -> List<Int>? {
  budget.spend(4 * @pass)
  var draft = Draft { values: [], sums: [] }
  for target in targets {
    draft.values.push(try (target + bias).floor().to_int(-max_value, max_value))
  }

  draft.sums = @system.equations.map(equation => equation.sum(unknown => draft.values[unknown]))
  for at, equation in @system.equations {
    while draft.sums[at] > 0 {
      can_fall = equation.filter(
        unknown => @unknowns.role(unknown) is :square and draft.values[unknown] > -bound
      )
      square = try can_fall.max_by(square => F64(draft.values[square]) - targets[square])
      budget.spend(20 + 4 * equation.size + @users[square].size)
      fall = min(draft.sums[at].ceil_div(equation.size), draft.values[square] + bound)
      draft.add(self, square, -fall)
    }
  }

  // In reverse the pieces come last, so that their limits leave room for the squares to rise.
  for unknown, users in reverse @users {
    var room = match @unknowns.role(unknown) {
      :square => bound - draft.values[unknown]
      :exact_piece => max_value
      :up_to_piece => -draft.values[unknown]  // An "up to" piece's limit can't be negative.
    }

    for user in users { room = min(room, -draft.sums[user]) }
    if room > 0 { draft.add(self, unknown, room) }
  }

  var lead = 0
  for unknown, value in draft.values { lead += value * @system.multiplicities[unknown] }
  if lead > 0 { copy @unknowns.for_squares(draft.values) } else { none }
}
