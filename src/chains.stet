// The chains of dependencies that explain one service's result.
import ./schedule { Schedule }
import ./sites { Part }

// For each part that `start` waits for, however indirectly, the one before it on a shortest chain.
pub type Routes { previous: Map<Part, Part?> }

pub fn Routes.new(schedule: Schedule, start: Part) -> Routes {
  var previous = Map<Part, Part?>(), queue = Deque<Part>()
  previous[start] = none
  queue.push_back(start)
  while queue.pop_front() is some(part) {
    for needed in schedule.steps[part].waits_for {
      if previous.has(needed) { continue }
      previous[needed] = part
      queue.push_back(needed)
    }
  }

  Routes { previous }
}

// Includes both ends.
pub fn Routes.to(self, end: Part) -> List<Part> {
  require @previous.has(end)

  var chain: List<Part> = [end]
  while @previous[chain[chain.size - 1]] is some(part) { chain.push(part) }
  chain.reversed()
}

// The parts whose start times add up to the time of `end`, in the order that they start.
pub fn slowest(schedule: Schedule, end: Part) -> List<Part> {
  require schedule.ready_after.has(end)

  var chain: List<Part> = [end]
  loop {
    waits_for = schedule.steps[chain[chain.size - 1]].waits_for
    chain.push(waits_for.max_by(part => schedule.ready_after[part]) else return chain.reversed())
  }
}
