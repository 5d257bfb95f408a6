// Estimates an "at most" numbering in floats, with little more memory than the placements take.
//
// It covers the board as evenly as it can with fractions of placements, by least squares, and
// numbers each square by how far short it falls. At the best such cover no placement covers more
// than zero, or more of it would be laid. So the numbering is valid, unless it's all zeros.
import ./unknowns { Inequalities }

pub type Estimate {
  pub readonly values: List<F64>,  // One for each unknown.
  emphasis: List<F64>,             // How much it matters that each unknown falls short.
  placements: List<Laid>,
  optional: List<Size>,  // The unknowns of "up to" pieces, which may fall short at no cost.
  streak: Int = 0,       // The steps since momentum last carried the amounts the wrong way.
}

// `ahead` is where momentum would take the amount, and `stride` is how far it's safe to move it.
type Laid { amount: F64 = 0.0, ahead: F64 = 0.0, stride: F64 }

pub fn Estimate.new(inequalities: Inequalities) -> Estimate {
  Inequalities { unknowns, system } = inequalities
  var uses = List.filled(system.multiplicities.size, 0.0)
  for equation in system.equations {
    for unknown in equation { uses[unknown] += 1.0 }
  }

  // A counted piece is in every one of its placements, and would otherwise outweigh the squares.
  // An "up to" piece may have none.
  square_uses = unknowns.for_squares(uses)
  usual = square_uses.sum() / F64(square_uses.size)
  emphasis = List.filled_by(uses.size, at => match unknowns.role(at) {
    :square => 1.0
    :exact_piece | :up_to_piece => usual / max(uses[at], 1.0)
  })

  placements = system.equations.map(equation => Laid {
    stride: 1.0 / equation.sum(unknown => uses[unknown] * emphasis[unknown]),
  })

  optional =
    List.filled_by(uses.size, at => Size(at)).filter(at => unknowns.role(at) is :up_to_piece)
  Estimate { values: List.filled(uses.size, 0.0), emphasis, placements, optional }
}

// Takes one step of gradient descent, with Nesterov's momentum.
pub fn Estimate.improve(edit self, inequalities: Inequalities) {
  system = inequalities.system
  for at, multiplicity in system.multiplicities { @values[at] = F64(multiplicity) }
  for at, equation in system.equations {
    for unknown in equation { @values[unknown] -= @placements[at].ahead }
  }

  for at, emphasis in @emphasis { @values[at] *= emphasis }
  for at in @optional { @values[at] = min(@values[at], 0.0) }
  momentum = F64(@streak) / F64(@streak + 3)
  var progress = 0.0
  for at, equation in system.equations {
    covered = equation.sum(unknown => @values[unknown])
    edit laid = @placements[at]
    amount = max(laid.ahead + laid.stride * covered, 0.0)
    progress += (amount - laid.ahead) * (amount - laid.amount)
    laid.ahead = amount + momentum * (amount - laid.amount)
    laid.amount = amount
  }

  @streak = if progress < 0.0 { 0 } else { @streak + 1 }
}

// Says whether the cover is so even that a numbering's weights would have to add up to about a
// billion times its lead.
pub fn Estimate.is_even(self) -> Bool { @values.all(value => value.abs() < 1e-9) }
