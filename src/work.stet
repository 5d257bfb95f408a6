// Limits work by counting it, so that a hunt ends at the same point on every run and machine.

// A unit is about the time that it takes to add up one square of one placement.
pub unique type Budget { left: Int }
pub type OutOfWork {}

pub fn Budget.new(units: Int) -> Budget { Budget { left: units } }

pub fn Budget.spend(edit self, units: Int) {
  if units > @left { fail OutOfWork {} }
  @left -= units
}
