// What could start at the standby site under a pairing, and how soon. Each part starts as soon as
// all that it waits for is ready, and any number can start at once.
import graph
import ./faults { Fault, can_stand_in, is_misplaced, show_misplacement, suits_no_peer }
import ./pairing { Pairing }
import ./sites { Part, ServerId, ServiceId, Sites, SystemId }

pub data Step { waits_for: List<Part>, takes: Duration, faults: List<Fault> }

pub data Schedule {
  steps: Map<Part, Step>,
  // Each part that has a step, after those that it waits for, except within a circle.
  order: List<Part>,
  // A part that can't start has no entry.
  ready_after: Map<Part, Duration>,
  // The groups of parts that wait for each other, so that none of them can be first.
  circles: List<List<Part>>,
}

// What has to be true of anything that's called ready after `time`.
pub spec fn is_ready_by(
  sites: Sites,
  pairing: Pairing,
  ready_after: Map<Part, Duration>,
  part: Part,
  time: Duration,
) -> Bool {
  if not sites.has(part) { return false }
  own_time = start_time(sites, part)
  is_sound(sites, pairing, part) and own_time <= time and every needed: Part {
    if needs(sites, pairing, part, needed) {
      ready_after.get(needed) is some(earlier) and earlier + own_time <= time
    }
  }
}

// Whether a part has to wait for another, because its inventory says so or because of the pairing.
pub spec fn needs(sites: Sites, pairing: Pairing, part: Part, needed: Part) -> Bool {
  sites.has(part) and (sites.lists(part, needed) or pairing_adds(sites, pairing, part, needed))
}

pub spec fn pairing_adds(sites: Sites, pairing: Pairing, part: Part, needed: Part) -> Bool {
  opaque
  match part {
    :service(_) => false
    :system(id) => needed is :server(server) and pairing.counterparts(id).has(server)
    :server(id) => inherits(sites, pairing, id, needed)
      or (needed is :system(system) and uses_counterpart(sites, pairing, id, system))
  }
}

// Whether a server stands in for a system that depends on `needed`.
pub spec fn inherits(sites: Sites, pairing: Pairing, id: ServerId, needed: Part) -> Bool {
  pairing.holders.get(id) is some(system) and sites.lists(:system(system), needed)
}

// Whether a server depends on one of a system's counterparts, and isn't one of them itself.
pub spec fn uses_counterpart(
  sites: Sites,
  pairing: Pairing,
  id: ServerId,
  system: SystemId,
) -> Bool {
  pairing.holders.get(id) != system and any used: ServerId {
    sites.lists(:server(id), :server(used)) and pairing.holders.get(used) == system
  }
}

// Whether a part could start, if all that it needs were ready.
pub spec fn is_sound(sites: Sites, pairing: Pairing, part: Part) -> Bool {
  sites.has(part) and match part {
    :service(_) => true
    :system(id) => can_stand_in(sites, pairing.counterparts(id), sites.systems[id])
    :server(id) => sites.strays_of(id).is_empty()
      and not is_misplaced(sites, id)
      and (pairing.holders.has(id) or not suits_no_peer(sites, sites.servers[id]))
  }
}

pub spec fn describes(step: Step, sites: Sites, pairing: Pairing, part: Part) -> Bool {
  sites.has(part)
    and step.takes == start_time(sites, part)
    and step.faults.is_empty() == is_sound(sites, pairing, part)
    and every needed: Part {
      step.waits_for.has(needed) == needs(sites, pairing, part, needed)
    }
    and if part is :server(id) {
      every stray in sites.strays_of(id) { step.faults.has(:stray(stray)) }
        and show_misplacement(step.faults, sites, id)
    }
}

pub spec fn Schedule.has_steps_for(self, sites: Sites, pairing: Pairing) -> Bool {
  every part, _ in sites.dependencies { @steps.has(part) }
    and every part, step in @steps { describes(step, sites, pairing, part) }
}

// Whether a step that ends at `time` starts at the outset, or as soon as something it needs is
// ready.
pub spec fn starts_at_once(step: Step, times: Map<Part, Duration>, time: Duration) -> Bool {
  time == step.takes or any needed in step.waits_for {
    times.get(needed) is some(earlier) and earlier + step.takes == time
  }
}

// Whether each part that can't start has a fault, or waits for one that can't start or isn't
// earlier.
pub spec fn blocks_only_for_cause(
  steps: Map<Part, Step>,
  order: [Part],
  times: Map<Part, Duration>,
) -> Bool {
  every at in 0..order.size { times.has(order[at]) or is_held_up(steps, order, times, at) }
}

pub spec fn is_held_up(
  steps: Map<Part, Step>,
  order: [Part],
  times: Map<Part, Duration>,
  at: Int,
) -> Bool {
  part = order.get(at) else return false
  step = steps.get(part) else return false
  not step.faults.is_empty()
    or any needed in step.waits_for { not times.has(needed) or order[at..].has(needed) }
}

// Whether each of these parts waits for one of them.
pub spec fn is_knot(steps: Map<Part, Step>, members: [Part]) -> Bool {
  every member in members {
    steps.get(member) is some(step) and any needed in step.waits_for { members.has(needed) }
  }
}

pub spec fn blocks_every_knot(steps: Map<Part, Step>, times: Map<Part, Duration>) -> Bool {
  every members: List<Part> {
    if is_knot(steps, members) {
      every member in members { not times.has(member) }
    }
  }
}

pub fn Schedule.new(sites: Sites, pairing: Pairing) -> Schedule {
  claim every part, time in result.ready_after {
    is_ready_by(sites, pairing, result.ready_after, part, time)
  }

  claim result.has_steps_for(sites, pairing)

  // No time is longer than it need be.
  claim every part, time in result.ready_after {
    result.steps.get(part) is some(step) and starts_at_once(step, result.ready_after, time)
  }

  claim blocks_only_for_cause(result.steps, result.order, result.ready_after)
  claim blocks_every_knot(result.steps, result.ready_after)

  var steps = Map<Part, Step>()
  for part, _ in sites.dependencies {
    invariant every done, its_step in steps { describes(its_step, sites, pairing, done) }

    steps[part] = step_of(sites, pairing, part)
  }

  (order, circles) = order_and_circles(steps)
  ready_after = ready_times(steps, order)
  Schedule { steps, order, ready_after, circles }
}

// A quicker schedule, of just these parts. They have to include all that they wait for.
pub fn Schedule.of_parts(sites: Sites, pairing: Pairing, parts: [Part]) -> Schedule {
  steps = Map.of(parts, part => (part, step_of(sites, pairing, part)))
  (order, circles) = order_and_circles(steps)
  ready_after = ready_times(steps, order)
  Schedule { steps, order, ready_after, circles }
}

fn order_and_circles(steps: Map<Part, Step>) -> (List<Part>, List<List<Part>>) {
  var edges = List<(Part, Part)>()
  for part, step in steps {
    for needed in step.waits_for { edges.push((part, needed)) }
  }

  groups = graph.strongly_connected_components(steps.keys(), edges)
  circles = groups.filter(group => group.size > 1 or steps[group[0]].waits_for.has(group[0]))
  (groups.flat_map(group => group), circles)
}

// Whether `order` has each part once, after all that it waits for unless it's in a circle.
pub spec fn Schedule.is_in_order(self) -> Bool {
  every part, _ in @steps { @order.has(part) }
    and every at in 0..@order.size { @is_in_place(at) }
    and every members in @circles { is_knot(@steps, members) }
}

pub spec fn Schedule.is_in_place(self, at: Int) -> Bool {
  part = @order.get(at) else return false
  step = @steps.get(part) else return false
  not @order[..at].has(part)
    and (any members in @circles { members.has(part) }
      or every needed in step.waits_for { @order[..at].has(needed) })
}

// The order and the circles come from a library function that isn't proved, so this checks them.
pub fn Schedule.check_order(self) -> Bool {
  claim if result { @is_in_order() }

  var in_circles = Set<Part>(), earlier = Set<Part>()
  for done, members in @circles {
    invariant every at in 0..done { is_knot(@steps, @circles[at]) }
    invariant every part in in_circles {
      any circle in @circles { circle.has(part) }
    }

    if not @wait_for_each_other(members) { return false }
    in_circles.extend(members)
  }

  for done, part in @order {
    invariant every other: Part { earlier.has(other) == @order[..done].has(other) }
    invariant every at in 0..done { @is_in_place(at) }

    waits_for = @steps[part].waits_for
    if not in_circles.has(part) and not waits_for.all(needed => earlier.has(needed)) {
      return false
    }

    if not earlier.add(part) { return false }
  }

  @steps.all((part, _) => earlier.has(part))
}

fn Schedule.wait_for_each_other(self, members: [Part]) -> Bool {
  claim if result { is_knot(@steps, members) }

  circle = Set.of(members)
  members.all(member => @steps[member].waits_for.any(needed => circle.has(needed)))
}

// Each part's position in `order`.
pub fn Schedule.ranks(self) -> Map<Part, Int> {
  Map.of_pairs(List.filled_by(@order.size, at => (@order[at], at)))
}

// From best to worst.
pub type Status = ready | late | blocked

// Whether a service could start, and within its target if it has one.
pub spec fn Schedule.is_on_time(self, sites: Sites, id: ServiceId) -> Bool {
  service = sites.services.get(Int(id)) else return false
  time = @ready_after.get(:service(id)) else return false
  target = service.target else return true
  time <= target.length
}

pub fn Schedule.status(self, sites: Sites, service: ServiceId) -> Status {
  claim (result == :ready) == @is_on_time(sites, service)
  claim (result == :blocked) == not @ready_after.has(:service(service))

  status_after(sites, service, @ready_after.get(:service(service)))
}

// Each service's status under a pairing, most critical first.
pub fn statuses(sites: Sites, pairing: Pairing) -> List<Status> {
  schedule = Schedule.new(sites, pairing)
  sites.services_by_tier().map(id => schedule.status(sites, id))
}

// `ready_after` is none for a service that can't start.
pub fn status_after(sites: Sites, service: ServiceId, ready_after: Duration?) -> Status {
  time = ready_after else return :blocked
  if sites.services[service].target is some(target) and time > target.length {
    :late
  } else {
    :ready
  }
}

pub fn step_of(sites: Sites, pairing: Pairing, part: Part) -> Step {
  claim describes(result, sites, pairing, part)

  Step {
    waits_for: sites.dependencies[part] + paired_dependencies(sites, pairing, part),
    takes: start_time(sites, part),
    faults: faults.of_part(sites, pairing, part),
  }
}

// A system takes no time beyond what its servers take.
pub fn start_time(sites: Sites, part: Part) -> Duration {
  claim if part is :service(id) { result == sites.services[id].start_time.length }
  claim if part is :server(id) { result == sites.servers[id].start_time.length }
  claim if part is :system(_) { result == 0s }
  claim result >= 0s

  match part {
    :service(id) => sites.services[id].start_time.length
    :system(_) => 0s
    :server(id) => sites.servers[id].start_time.length
  }
}

// The dependencies that the pairing adds to those in the inventories.
fn paired_dependencies(sites: Sites, pairing: Pairing, part: Part) -> List<Part> {
  claim every needed: Part {
    result.has(needed) == pairing_adds(sites, pairing, part, needed)
  }

  match part {
    :service(_) => []
    :system(id) => pairing.counterparts(id).map(server => Part.server(server))
    :server(id) => {
      // To do a system's work, it needs all that the system needs.
      holder = pairing.holders.get(id)
      var parts = List<Part>()
      if holder is some(system) { parts.extend(sites.dependencies[:system(system)]) }

      // Another server is only of use if it can do the work that it's promised for.
      for at, needed in sites.dependencies[part] {
        invariant every added in parts { pairing_adds(sites, pairing, part, added) }
        invariant every added: Part { parts.has(added) or not inherits(sites, pairing, id, added) }
        invariant every done in sites.dependencies[part][..at] {
          if done is :server(used) and pairing.holders.get(used) is some(owner) {
            holder == owner or parts.has(:system(owner))
          }
        }

        if needed is :server(other) and pairing.holders.get(other) is some(system) {
          if holder != system { parts.push(:system(system)) }
        }
      }

      parts
    }
  }
}

fn ready_times(steps: Map<Part, Step>, order: [Part]) -> Map<Part, Duration> {
  claim every part, time in result { steps.has(part) and fits(steps[part], result, time) }
  claim every part, time in result {
    steps.has(part) and starts_at_once(steps[part], result, time)
  }

  claim blocks_only_for_cause(steps, order, result)
  claim blocks_every_knot(steps, result)

  var times = Map<Part, Duration>()
  for at, part in order {
    invariant blocks_every_knot(steps, times)
    invariant every earlier in 0..at {
      times.has(order[earlier])
        or (steps.get(order[earlier]) is some(step)
          and (not step.faults.is_empty() or any needed in step.waits_for {
            not times.has(needed) or any later in earlier..at { order[later] == needed }
          }))
    }

    invariant every done, time in times { steps.has(done) and fits(steps[done], times, time) }
    invariant every done, time in times {
      steps.has(done) and starts_at_once(steps[done], times, time)
    }

    if not times.has(part) and ready_time(steps[part], times) is some(time) { times[part] = time }
  }

  times
}

spec fn fits(step: Step, times: Map<Part, Duration>, time: Duration) -> Bool {
  step.faults.is_empty() and step.takes <= time and every needed in step.waits_for {
    times.get(needed) is some(earlier) and earlier + step.takes <= time
  }
}

pub fn ready_time(step: Step, times: Map<Part, Duration>) -> Duration? {
  claim if result is some(time) {
    fits(step, times, time) and starts_at_once(step, times, time)
  }

  claim if result is none {
    not step.faults.is_empty() or any needed in step.waits_for { not times.has(needed) }
  }

  if not step.faults.is_empty() { return none }
  var start = 0s
  for needed in step.waits_for { start = max(start, try times.get(needed)) }
  start + step.takes
}
