// Limits work by counting it, so that the search and the hunt each end at the same point on every
// run and machine. They count different things, and a number of one can't stand for the other.

// The search counts visits. A visit is dealing once with one option, square or piece, and takes
// half a nanosecond or less. The search can't stop within a step, so it reads this between them.
pub type Meter { pub readonly visits: Int = 0 }

pub fn Meter.new() -> Meter { Meter {} }

pub fn Meter.add(edit self, visits: Int) { @visits += visits }

// The hunt counts additions. One is about the time that it takes to add up one square of one
// placement. The hunt pays before it does the work, and stops as soon as it can't.
pub unique type Budget { left: Int }
pub type OutOfWork {}

pub fn Budget.new(additions: Int) -> Budget { Budget { left: additions } }

pub fn Budget.spend(edit self, additions: Int) {
  if additions > @left { fail OutOfWork {} }
  @left -= additions
}
