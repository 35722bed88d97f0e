// Removes circles that come from the pairing, by letting two systems of a role exchange all their
// counterparts. An exchange has to leave fewer systems in circles, no service worse off, no more
// systems with a gap of their own, and no group that's padded or too large.
import ./circles { Circles, Region }
import ./effort { Effort }
import ./faults
import ./inventory { System }
import ./outline { amounts }
import ./pairing { Pairing }
import ./pool
import ./schedule { Schedule, ready_time, status_after, step_of }
import ./sites { Part, ServerId, Sites, SystemId }

// Makes exchanges until none is left. If the steps run out first, `pairing` keeps those that were
// made. `ranks` numbers the parts so that each comes after what its own inventory says it needs.
pub fn untangle(sites: Sites, ranks: Map<Part, Int>, edit pairing: Pairing, max_steps: Int) {
  start = Schedule.new(sites, pairing)
  if start.circles.is_empty() { return }

  var effort = Effort.new(max_steps)
  var exchanger = Exchanger {
    pairing,
    circles: Circles.new(sites, pairing),
    times: start.ready_after,
    ranks,
  }

  loop {
    within = exchanger.sweep(sites, :same_circle, edit pairing, edit effort)
    beyond = exchanger.sweep(sites, :elsewhere, edit pairing, edit effort)
    if within + beyond == 0 { return }
  }
}

// Where a system looks for a partner. Its own circle comes first, since that's where a crossed pair
// is, and an exchange there moves no system that could start.
type Partners = same_circle | elsewhere

type Exchanger {
  // Exchanges are tried on this copy, since the effort can run out in the middle of one.
  pairing: Pairing,
  circles: Circles,
  // As in the schedule, except that a blocked system's servers may have no entry.
  times: Map<Part, Duration>,
  ranks: Map<Part, Int>,
}

// Tries each system that's in a circle with each partner, and returns how many exchanges it made.
fn Exchanger.sweep(
  edit self,
  sites: Sites,
  partners: Partners,
  edit settled: Pairing,
  edit effort: Effort,
) -> Int {
  var count = 0
  for one: SystemId, system in sites.systems {
    for other in sites.systems_by_role[system.role] {
      circle = @circles.around(one) else break
      effort.spend(5)
      if (@circles.around(other) == circle) != (partners == :same_circle) { continue }

      // Two systems that are both in circles are tried when it's the earlier one's turn.
      if other <= one and @circles.around(other) is not none { continue }
      if @try_exchange(sites, one, other, edit effort) {
        settled.exchange(one, other)
        count += 1
      }
    }
  }

  count
}

// Makes an exchange if it meets all the conditions. The cheapest are tested first.
fn Exchanger.try_exchange(
  edit self,
  sites: Sites,
  one: SystemId,
  other: SystemId,
  edit effort: Effort,
) -> Bool {
  if not groups_allow(sites, @pairing, one, other, edit effort) { return false }
  region = @circles.try_exchange(one, other, edit effort) else return false
  @pairing.exchange(one, other)
  if not @retime(sites, region, edit effort) {
    @pairing.exchange(one, other)
    return false
  }

  @circles.exchange(region)
  true
}

// Whether two systems may have each other's groups, and no more of them would then fall short.
fn groups_allow(
  sites: Sites,
  pairing: Pairing,
  one: SystemId,
  other: SystemId,
  edit effort: Effort,
) -> Bool {
  var added_gaps = 0
  for (taker, giver) in [(one, other), (other, one)] {
    system = sites.systems[taker]
    had = pairing.counterparts(taker)
    gets = pairing.counterparts(giver)
    effort.spend(50 + (had.size + gets.size) * (30 + 30 * system.capacity.size))
    if gets.size > system.max_servers or is_padded(sites, gets, system) { return false }
    if not faults.of_counterparts(sites, had, system).is_empty() { added_gaps -= 1 }
    if not faults.of_counterparts(sites, gets, system).is_empty() { added_gaps += 1 }
  }

  added_gaps <= 0
}

fn is_padded(sites: Sites, group: [ServerId], system: System) -> Bool {
  if group.size < 2 { return false }
  resources = system.capacity.keys()
  sizes = group.map(id => amounts(sites.servers[id].capacity, resources))
  pool.needed_members(amounts(system.capacity, resources), sizes).size < group.size
}

// Brings the times up to date after an exchange. If a service would have a worse status, it leaves
// them as they were and returns false.
fn Exchanger.retime(edit self, sites: Sites, region: Region, edit effort: Effort) -> Bool {
  var replaced = List<(Part, Duration?)>(), is_stale = List.filled(region.nodes.size, false)
  for place in reverse region.components.order {
    has_exchanged = place < 2
    is_in_circle = region.is_in_circle(place)
    if not (has_exchanged or is_in_circle or is_stale[place]) { continue }

    var has_changed = has_exchanged
    for part in @with_counterparts(@circles.parts[region.nodes[place]]) {
      step = step_of(sites, @pairing, part)
      effort.spend(300 + 50 * step.waits_for.size)
      before: Duration? = @times.get(part)
      after = if is_in_circle { none } else { ready_time(step, @times) }
      if after == before { continue }
      if is_set_back(sites, part, before, after) {
        for (changed, time) in replaced { @set_time(changed, time) }
        return false
      }

      replaced.push((part, before))
      @set_time(part, after)
      has_changed = true
    }

    if not has_changed { continue }
    for dependent in region.dependents.successors(place) { is_stale[dependent] = true }
  }

  true
}

// A part, after any servers that stand in for it, in the order that they start.
fn Exchanger.with_counterparts(self, part: Part) -> List<Part> {
  :system(id) = part else return [part]
  servers = @pairing.counterparts(id).map(server => Part.server(server))
  servers.sorted_by(server => @ranks[server]) + [part]
}

fn Exchanger.set_time(edit self, part: Part, time: Duration?) {
  if time is some(length) { @times[part] = length } else { _ = @times.swap_remove(part) }
}

fn is_set_back(sites: Sites, part: Part, before: Duration?, after: Duration?) -> Bool {
  part is :service(id)
    and Int(status_after(sites, id, after)) > Int(status_after(sites, id, before))
}
