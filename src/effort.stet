// Limits a search by counting its steps. A clock would give different reports on different runs.
// A step is meant to take a nanosecond or two, and each loop charges its own rough cost in them.
//
// To limit one part of a search, give it an effort of its own, and then charge what that has spent.

pub type Effort { limit: Int, pub readonly left: Int }

pub type Exhausted {}

pub fn Effort.new(steps: Int) -> Effort { Effort { limit: steps, left: steps } }

// For work that can be dropped at any point.
pub fn Effort.spend(edit self, steps: Int) {
  @charge(steps)
  if @is_exhausted() { fail Exhausted {} }
}

// For work that's already done, or that picks its own time to stop. It may go past the limit.
pub fn Effort.charge(edit self, steps: Int) { @left -= steps }

pub fn Effort.is_exhausted(self) -> Bool { @left < 0 }

pub fn Effort.spent(self) -> Int { @limit - @left }

test "a charge can go past the limit, and then nothing more can be spent" {
  var effort = Effort.new(10)
  effort.spend(10)
  expect not effort.is_exhausted()
  effort.charge(5)
  expect effort.is_exhausted() and effort.spent() == 15
  expect effort.spend(0) fails Exhausted {}
}
