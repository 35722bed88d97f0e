// Removes circles and gaps that come from the pairing, by letting two systems of a role exchange
// all their counterparts. An exchange has to leave fewer systems in circles or fewer with a gap of
// their own, and no more of either, with no service worse off and no group that's padded or too
// large. A system with a reserved counterpart takes no part.
import ./amounts
import ./circles { Circles, Region }
import ./deadlines
import ./effort { Effort, Exhausted }
import ./faults { falls_short }
import ./groups { is_padded }
import ./inventory { Role }
import ./pairing { Pairing }
import ./schedule { Schedule, ready_time, status_after, step_of }
import ./sites { Part, Sites, SystemId, systems_among }
import ./trader { Trader }

// Makes exchanges until none is left, or returns false if the steps run out first. `unpaired` is
// the schedule with nothing paired.
pub fn make_all(sites: Sites, unpaired: Schedule, edit pairing: Pairing, max_steps: Int) -> Bool {
  start = Schedule.new(sites, pairing)
  if start.circles.is_empty() and faults.count_short(sites, pairing) == 0 { return true }

  var exchanger = Exchanger.new(sites, unpaired, pairing, start, max_steps)
  var has_finished = true
  exchanger.run(sites) catch Exhausted(_) { has_finished = false }
  for (one, other) in exchanger.made { pairing.exchange(one, other) }
  has_finished
}

type Exchanger {
  // The effort can run out in the middle of an exchange, and then only this field is of any use.
  made: List<(SystemId, SystemId)> = [],
  pairing: Pairing,
  circles: Circles,
  // As in the schedule, except that a blocked system's servers may have no entry.
  times: Map<Part, Duration>,
  unpaired: read Schedule,
  // Each part comes after what its own inventory says it needs.
  ranks: Map<Part, Int>,
  effort: Effort,
}

fn Exchanger.new(
  sites: Sites,
  unpaired: read Schedule,
  pairing: Pairing,
  start: Schedule,
  max_steps: Int,
) -> Exchanger {
  Exchanger {
    pairing,
    circles: Circles.new(sites, pairing),
    times: start.ready_after,
    unpaired,
    ranks: unpaired.ranks(),
    effort: Effort.new(max_steps),
  }
}

// How many systems an exchange has to free from circles, and how many from gaps of their own.
table Aim       | circles: Int | gaps: Int {
  shrink_circle | 1            | 0
  save_gap      | 0            | 1
}

// Where a system looks for a partner. Its own circle comes first, since an exchange there moves no
// system that could start.
type Partners = same_circle | elsewhere

fn Exchanger.run(edit self, sites: Sites) {
  @peel(sites, systems_among(@circles.parts))
  loop {
    count = @made.size
    for partners in Partners.all { @sweep_circles(sites, partners) }
    if @made.size == count { @sweep_gaps(sites) }
    if @made.size == count { return }
  }
}

// An exchange can leave the deadlines too strict, but then another sweep follows.
fn Exchanger.sweep_gaps(edit self, sites: Sites) {
  schedule = Schedule.new(sites, @pairing)
  @effort.spend(schedule.steps.values().sum(step => 300 + 50 * step.waits_for.size))
  due = deadlines.of_systems(sites, schedule, kept: @pairing)
  for role, _ in sites.systems_by_role { @sweep_gaps_in(sites, role, due) }
}

// Tries each system that has a gap of its own with each partner that could save it.
fn Exchanger.sweep_gaps_in(edit self, sites: Sites, role: Role, due: [Int]) {
  resources = amounts.resources_of(sites, role)
  systems = sites.systems_by_role[role].filter(id => may_exchange(sites, id))
  @effort.spend(systems.size * (400 + 50 * resources.size))
  var traders = systems.map(id => @trader(sites, id, resources, due))
  partners = List.filled_by(traders.size, at => at).filter(at => not traders[at].group.is_empty())
  for one in 0..traders.size {
    if not traders[one].is_short { continue }
    @effort.spend(partners.size * (10 + resources.size))
    for other in partners {
      if not traders[one].could_save_gap(sites, traders[other]) { continue }
      if @try_exchange(sites, systems[one], systems[other], :save_gap) is none { continue }
      for at in [one, other] { traders[at] = @trader(sites, systems[at], resources, due) }
      break
    }
  }
}

fn Exchanger.trader(self, sites: Sites, id: SystemId, resources: [Text], due: [Int]) -> Trader {
  Trader.new(sites, id, @pairing.counterparts(id), resources, due[Int(id)], @times, @unpaired)
}

// Tries each system that's in a circle with each partner.
fn Exchanger.sweep_circles(edit self, sites: Sites, partners: Partners) {
  for one: SystemId, system in sites.systems {
    @effort.spend(30)
    if not may_exchange(sites, one) { continue }
    for other in sites.systems_by_role[system.role] {
      circle = @circles.around(one) else break
      @effort.spend(5)
      if (@circles.around(other) == circle) != (partners == :same_circle) { continue }

      // Two systems that are both in circles are tried when it's the earlier one's turn.
      if other <= one and @circles.around(other) is not none { continue }
      region = @try_exchange(sites, one, other, :shrink_circle) else continue
      @peel(sites, systems_among(region.nodes.map(node => @circles.parts[node])))
    }
  }
}

// A system that's on top of a circle leaves it by taking a group that's on top of it too. A sweep
// would find these exchanges, but on a long chain it would try every pair for each of them.
fn Exchanger.peel(edit self, sites: Sites, systems: [SystemId]) {
  var waiting = @circles.among(systems)
  while waiting.pop() is some(members) {
    @effort.spend(100 * members.size)
    count = @made.size
    var givers = members.filter(id => @circles.has_group_on_top(id))
    for one in members.filter(id => @circles.is_on_top(id)) {
      if @take_from_any(sites, one, givers) is some(at) { _ = givers.remove(at) }
    }

    if @made.size > count { waiting.extend(@circles.among(members)) }
  }
}

// Tries the givers that share a system's role and circle, and returns the position of the one that
// it exchanged with.
fn Exchanger.take_from_any(edit self, sites: Sites, one: SystemId, givers: [SystemId]) -> Int? {
  circle = try @circles.around(one)
  for at, other in givers {
    @effort.spend(20)
    if other == one or @circles.around(other) != circle { continue }
    if sites.systems[other].role != sites.systems[one].role { continue }
    if @try_exchange(sites, one, other, :shrink_circle) is not none { return at }
  }

  none
}

// Makes an exchange if it meets all the conditions, and returns the region that it affects. The
// cheapest conditions are tested first.
fn Exchanger.try_exchange(
  edit self,
  sites: Sites,
  one: SystemId,
  other: SystemId,
  aim: Aim,
) -> Region? {
  if not may_exchange(sites, one) or not may_exchange(sites, other) { return none }
  if not @groups_allow(sites, one, other, aim) { return none }
  region = try @circles.try_exchange(one, other, aim.circles, edit @effort)
  @pairing.exchange(one, other)
  if not @retime(sites, region) {
    @pairing.exchange(one, other)
    return none
  }

  @circles.exchange(region)
  @made.push((one, other))
  region
}

fn may_exchange(sites: Sites, id: SystemId) -> Bool { sites.reserved.counterparts(id).is_empty() }

// Whether two systems may have each other's groups, and that would save as many gaps as it has to.
fn Exchanger.groups_allow(
  edit self,
  sites: Sites,
  one: SystemId,
  other: SystemId,
  aim: Aim,
) -> Bool {
  var saved_gaps = 0
  for (taker, giver) in [(one, other), (other, one)] {
    system = sites.systems[taker]
    had = @pairing.counterparts(taker)
    gets = @pairing.counterparts(giver)
    @effort.spend(50 + (had.size + gets.size) * (30 + 30 * system.capacity.size))
    if gets.size > system.max_servers or is_padded(sites, gets, taker) { return false }
    if falls_short(sites, had, system) { saved_gaps += 1 }
    if falls_short(sites, gets, system) { saved_gaps -= 1 }
  }

  saved_gaps >= aim.gaps
}

// Brings the times up to date after an exchange. If a service would have a worse status, it leaves
// them as they were and returns false.
fn Exchanger.retime(edit self, sites: Sites, region: Region) -> Bool {
  var replaced = List<(Part, Duration?)>(), is_stale = List.filled(region.nodes.size, false)
  for place in reverse region.components.order {
    has_exchanged = place < 2
    is_in_circle = region.is_in_circle(place)
    if not (has_exchanged or is_in_circle or is_stale[place]) { continue }

    // A group's dependents now wait for another system, even if neither system's time changes.
    var has_changed = has_exchanged
    for part in @with_counterparts(@circles.parts[region.nodes[place]]) {
      step = step_of(sites, @pairing, part)
      @effort.spend(300 + 50 * step.waits_for.size)
      before: Duration? = @times.get(part)
      after = if is_in_circle { none } else { ready_time(step, @times) }
      if after == before { continue }
      if is_set_back(sites, part, before, after) {
        for (changed, time) in replaced { @set_time(changed, time) }
        return false
      }

      replaced.push((part, before))
      @set_time(part, after)
      has_changed = true
    }

    if not has_changed { continue }
    for dependent in region.dependents.successors(place) { is_stale[dependent] = true }
  }

  true
}

// A part, after any servers that stand in for it, in the order that they start.
fn Exchanger.with_counterparts(self, part: Part) -> List<Part> {
  :system(id) = part else return [part]
  servers = @pairing.counterparts(id).map(server => Part.server(server))
  servers.sorted_by(server => @ranks[server]) + [part]
}

fn Exchanger.set_time(edit self, part: Part, time: Duration?) {
  if time is some(length) { @times[part] = length } else { _ = @times.swap_remove(part) }
}

fn is_set_back(sites: Sites, part: Part, before: Duration?, after: Duration?) -> Bool {
  part is :service(id)
    and Int(status_after(sites, id, after)) > Int(status_after(sites, id, before))
}
