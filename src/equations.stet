// Equations for the solver, and a form of them that's quicker to solve.

pub data System {
  equations: List<List<Size>>,  // Each lists unknowns that have to add up to zero, in order.
  // How often each unknown counts in the total, which mustn't be zero.
  multiplicities: List<Int>,
}

// The first `added` unknowns have to add up to the same as the rest.
pub data Equation { unknowns: List<Size>, added: Size }

// This has the same solutions as the System that it's made from.
pub type Shortened {
  pub readonly equations: List<Equation>,
  pub readonly multiplicities: List<Int>,
}

// The solver is quickest with the equations in order of their last unknown. And a large piece
// covers nearly the same squares as it did one step to the left. Once that placement's equation is
// solved, only the difference is left to solve, which is as long as the piece's edge and not its
// area.
pub fn Shortened.new(take system: System) -> Shortened {
  var by_last = List<(Int, Equation)>()
  while system.equations.pop() is some(unknowns) {
    last = last_of(unknowns)
    if system.equations.last() is some(before) and last_of(before) < last {
      shorter = difference(unknowns, before)
      if shorter.unknowns.size < unknowns.size {
        by_last.push((last, shorter))
        continue
      }
    }

    by_last.push((last, Equation { added: unknowns.size, unknowns }))
  }

  by_last.reverse()
  by_last.sort_by_int(entry => entry.0)
  var equations = List<Equation>()
  for (_, equation) in take by_last { equations.push(equation) }
  Shortened { equations, multiplicities: system.multiplicities }
}

fn last_of(unknowns: [Size]) -> Int { unknowns.last() else -1 }

fn difference(unknowns: [Size], others: [Size]) -> Equation {
  var added = List<Size>(), subtracted = List<Size>(), next = 0
  for unknown in unknowns {
    while next < others.size and others[next] < unknown {
      subtracted.push(others[next])
      next += 1
    }

    if others.get(next) == unknown { next += 1 } else { added.push(unknown) }
  }

  Equation { added: added.size, unknowns: added + subtracted + others[next..] }
}
