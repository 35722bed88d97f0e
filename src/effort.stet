// Limits a search by counting its steps. A clock would give different reports on different runs.
// A step is meant to take a nanosecond or two, and each loop charges its own rough cost in them.

pub type Effort { pub readonly left: Int }

pub type Exhausted {}

pub fn Effort.new(steps: Int) -> Effort { Effort { left: steps } }

pub fn Effort.spend(edit self, steps: Int) {
  @left -= steps
  if @left < 0 { fail Exhausted {} }
}
