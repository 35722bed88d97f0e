// Proposes a pairing: a quick draft, a search for a better one unless every service is ready, and
// then the changes that shrink its circles or save gaps. The schedule judges it from the
// inventories, so a poor choice here can make a service look blocked, but can't make one look
// ready.
import graph
import ./deadlines
import ./effort { Effort, Exhausted }
import ./exchanges { untangle }
import ./faults
import ./inventory { Role }
import ./leftovers
import ./outline { Outline, Vacancy, amounts, is_covered, resources_of }
import ./pairing { Pairing }
import ./pool { Amounts, Outcome, Pool, Request }
import ./reservations
import ./schedule { Schedule, Status }
import ./sites { Part, ServerId, ServiceId, Sites, SystemId, systems_among }
import ./sketch { Holder }
import ./small
import ./unwired { Seeker }
import ./wishes { Granter }

// Unless `is_best`, the search or the exchanges were cut short, so that a better pairing may exist.
pub data Plan { pairing: Pairing, is_best: Bool }

// With no more systems than this on either side, nothing is cut short.
const max_small_site = 6

// The steps that the draft has for sharing out groups. Each system may spend a share of what's
// left, and always has a few of its own, so that a hard role doesn't starve the rest.
const draft_steps = 1_000_000_000
const own_steps = 200_000

const unlimited = Int.max_value()

// On a larger site, `max_steps` limits the search, and the exchanges get as many again.
pub fn Plan.new(sites: Sites, max_steps: Int = 1_000_000_000) -> Plan {
  claim reservations.are_kept(sites, result.pairing)

  plan = propose(sites, max_steps)
  if not reservations.check_kept(sites, plan.pairing) { panic("only free servers are shared out") }
  plan
}

fn propose(sites: Sites, max_steps: Int) -> Plan {
  if sites.free_by_role.all((_, free) => free.is_empty()) {
    return Plan { pairing: sites.reserved, is_best: true }
  }

  is_small = sites.systems.size <= max_small_site and sites.servers.size <= max_small_site
  steps = if is_small { unlimited } else { max_steps }
  var planner = Planner.new(sites)
  var plan = planner.best_for_services(sites, steps)
  if not is_small and unwired.is_unwired(sites) {
    plan.pairing = planner.rematched(sites, plan.pairing, steps / 3)
  }

  if not untangle(sites, planner.unpaired, edit plan.pairing, steps) { plan.is_best = false }
  if is_small and small.with_fewer_gaps(sites, plan.pairing) is some(pairing) {
    plan.pairing = pairing
    _ = untangle(sites, planner.unpaired, edit plan.pairing, unlimited)
  }

  // With every service ready, the report can't say that it was cut short, so it mustn't be.
  if not plan.is_best and statuses(sites, plan.pairing).all(status => status == :ready) {
    plan.is_best = untangle(sites, planner.unpaired, edit plan.pairing, unlimited)
  }

  plan
}

fn Planner.best_for_services(edit self, sites: Sites, max_steps: Int) -> Plan {
  draft = @draft(sites)
  drafted = statuses(sites, draft)
  if drafted.all(status => status == :ready) { return Plan { pairing: draft, is_best: true } }

  @improve(sites, draft, drafted, Effort.new(max_steps)) catch Exhausted(_) {
    Plan { pairing: draft, is_best: false }
  }
}

// Each service's status, most critical first.
fn statuses(sites: Sites, pairing: Pairing) -> List<Status> {
  schedule = Schedule.new(sites, pairing)
  sites.services_by_tier().map(id => schedule.status(sites, id))
}

// Places one system at a time, on the servers that it prefers.
fn Planner.draft(edit self, sites: Sites) -> Pairing {
  // First the services that can be brought up whole, so that none waits on a server that's held
  // for a service that couldn't start anyway.
  for service in sites.services_by_tier() {
    parts = @needed_by(sites, service)
    systems = systems_among(parts)
    @by_urgency.extend(systems)
    if parts.any(part => @in_circles.has(part)) or @has_known_shortage(systems) { continue }
    _ = @place_all(sites, systems, :working)
  }

  // The rest are paired as well as they can be, so that the report shows what's really lacking.
  for id: SystemId, _ in sites.systems { @by_urgency.add(id) }
  for id in @by_urgency.keys() {
    if not @place_all(sites, [id], :working) { _ = @place_all(sites, [id], :any) }
  }

  var pairing = pairing_of(sites, @shares)
  leftovers.hand_out(sites, edit pairing, @by_urgency.keys(), spares: Set())
  pairing
}

// Searches for a pairing that's better than the draft, which stays if there's none.
fn Planner.improve(
  self,
  sites: Sites,
  draft: Pairing,
  drafted: [Status],
  take effort: Effort,
) -> Plan {
  outline = @outline(sites, edit effort)
  by_urgency = @by_urgency.map(id => Int(id))
  var granter = Granter.new(outline, good_groups(sites, draft), by_urgency, effort)
  bounds = granter.serve(sites, outline)
  if drafted == bounds { return Plan { pairing: draft, is_best: true } }

  granter.equip(outline)
  pairing = leftovers.filled_in(sites, granter.solution.holders, @by_urgency.keys())
  found = statuses(sites, pairing)
  if found.map(status => Int(status)) < drafted.map(status => Int(status)) {
    Plan { pairing, is_best: found == bounds }
  } else {
    Plan { pairing: draft, is_best: false }
  }
}

fn Planner.outline(self, sites: Sites, edit effort: Effort) -> Outline {
  Outline.new(sites, @unpaired, edit effort, id => {
    servers = sites.free_by_role.get(sites.systems[id].role) else return []
    @options(sites, id, :any).map(at => servers[at])
  })
}

// If the effort runs out, the gaps that are left are for the exchanges to save.
fn Planner.rematched(self, sites: Sites, pairing: Pairing, max_steps: Int) -> Pairing {
  gaps = faults.count_short(sites, pairing)
  if gaps == 0 { return pairing }

  var effort = Effort.new(max_steps)
  outline = @outline(sites, edit effort) catch Exhausted(_) { return pairing }
  due = deadlines.of_systems(sites, Schedule.new(sites, pairing), kept: sites.reserved)
  groups = good_groups(sites, pairing)
  seekers = @by_urgency.map(id => {
    Seeker { system: Int(id), deadline: due[Int(id)], group_size: groups[Int(id)].size }
  })

  var holders = sites.servers.map(_ => Holder.undecided)
  for server, system in pairing.holders { holders[Int(server)] = :system(Int(system)) }
  unwired.rematch(outline, seekers, edit holders, effort.left)
  found = leftovers.filled_in(sites, holders, @by_urgency.keys())
  if faults.count_short(sites, found) < gaps { found } else { pairing }
}

// Each system's group if it's good enough, and otherwise an empty one.
fn good_groups(sites: Sites, pairing: Pairing) -> List<List<Int>> {
  List.filled_by(sites.systems.size, at => {
    group = pairing.counterparts(SystemId.at(sites.systems, at))
    if not faults.of_counterparts(sites, group, sites.systems[at]).is_empty() { return [] }
    group.map(server => Int(server))
  })
}

// Which of the servers that suit a system it may have. A working one could start by itself.
type Choice = working | any

// One role's pool. Its servers are numbered as in `Sites.free_by_role`, and its requests as in
// `systems`.
type Share {
  resources: List<Text>,
  pool: Pool,
  // In a role that permits groups, the same requests with one server each, while that's possible.
  // It takes no search, so it's what to go by when `pool` gives up.
  one_each: Pool?,
  systems: List<SystemId> = [],
}

type Planner {
  // What the servers could do with nothing paired.
  unpaired: Schedule,
  ranks: Map<Part, Int>,
  in_circles: Set<Part>,
  // The roles that depend directly on each system or server, at its own site.
  client_roles: Map<Part, Set<Role>>,
  // Only a role that both sites have has a share.
  shares: Map<Role, Share> = Map(),
  placed: Set<SystemId> = Set(),
  // Each system that was found to have no room on working servers, and the rivals that took it.
  shortages: Map<SystemId, List<SystemId>> = Map(),
  // The systems, those of the most critical services first.
  by_urgency: Set<SystemId> = Set(),
  steps_left: Int = draft_steps,
}

fn Planner.new(sites: Sites) -> Planner {
  unpaired = Schedule.new(sites, Pairing.new())
  ranks = unpaired.ranks()
  in_circles = Set.of(unpaired.circles.flat_map(members => members))
  var planner = Planner { unpaired, ranks, in_circles, client_roles: client_roles(sites) }

  for role, systems in sites.systems_by_role {
    servers = sites.free_by_role.get(role) else continue
    resources = resources_of(sites, role)
    pool = Pool.new(servers.map(id => amounts(sites.servers[id].capacity, resources)))
    permits_groups = systems.any(id => sites.systems[id].max_servers > 1)
    one_each: Pool? = if permits_groups { pool } else { none }
    planner.shares[role] = Share { resources, pool, one_each }
  }

  planner
}

fn client_roles(sites: Sites) -> Map<Part, Set<Role>> {
  var roles = Map<Part, Set<Role>>()
  for part, dependencies in sites.dependencies {
    role = match part {
      :service(_) => continue
      :system(id) => sites.systems[id].role
      :server(id) => sites.servers[id].role
    }

    for needed in dependencies { roles.get_or_insert(needed, Set()).add(role) }
  }

  roles
}

// A service and all that it depends on in production, with dependencies first.
fn Planner.needed_by(self, sites: Sites, service: ServiceId) -> List<Part> {
  parts = graph.reachable([Part.service(service)], part => sites.dependencies[part])
  parts.keys().sorted_by(part => @ranks[part])
}

// Finds servers for all of these systems, or else changes nothing.
fn Planner.place_all(edit self, sites: Sites, systems: [SystemId], choice: Choice) -> Bool {
  wanted = systems.filter(id => not @placed.has(id))
  if not wanted.all(id => @shares.has(sites.systems[id].role)) { return false }

  var before = Map<Role, Share>(), outcome = Outcome.placed, count = 0
  for id in wanted {
    role = sites.systems[id].role
    if not before.has(role) { before[role] = @shares[role] }
    outcome = @place(sites, id, choice)
    if outcome != :placed { break }
    count += 1
  }

  if outcome == :placed and not @has_set_back_a_service(sites, before) {
    @placed.extend(wanted)
    return true
  }

  for role, share in before { @shares[role] = share }
  if outcome == :no_room and choice == :working {
    @note_shortage(sites, wanted[count], wanted[..count])
  }

  false
}

// A system's rivals are those of its role that went ahead of it, unless it has no room even without
// them. Finding that out takes none of the draft's steps.
fn Planner.note_shortage(edit self, sites: Sites, id: SystemId, ahead: [SystemId]) {
  role = sites.systems[id].role
  var rivals = ahead.filter(other => sites.systems[other].role == role)
  if not rivals.is_empty() {
    share = copy @shares[role]
    steps_left = replace(edit @steps_left, 0)
    if @place(sites, id, :working) == :no_room { rivals.clear() }
    @shares[role] = share
    @steps_left = steps_left
  }

  @shortages[id] = rivals
}

// Many services can share one shortage, and it's slow to find it again for each of them.
fn Planner.has_known_shortage(self, systems: [SystemId]) -> Bool {
  wanted = Set.of(systems)
  systems.any(id => {
    rivals = @shortages.get(id) else return false
    rivals.all(rival => wanted.has(rival) or @placed.has(rival))
  })
}

fn Planner.place(edit self, sites: Sites, id: SystemId, choice: Choice) -> Outcome {
  system = sites.systems[id]
  for server in sites.reserved.counterparts(id) {
    if choice == :working and not @unpaired.ready_after.has(:server(server)) { return :no_room }
    if not faults.suits(sites.servers[server], system) { return :no_room }
  }

  if is_covered(sites, id) { return :placed }
  Vacancy { needs, places } = Vacancy.of(sites, id, @shares[system.role].resources)
  if places == 0 { return :no_room }
  request = Request { needs, max_servers: places, options: @options(sites, id, choice) }

  allowed = @steps_left / 32
  var steps_left = allowed + own_steps
  outcome = @shares[system.role].add(id, request, edit steps_left)
  @steps_left -= allowed - steps_left.clamp(0, allowed)
  outcome
}

// Unless the system is placed, the share is left as it was.
fn Share.add(edit self, id: SystemId, request: Request, edit steps_left: Int) -> Outcome {
  outcome = @pool.add(request, edit steps_left)
  if outcome == :no_room { return :no_room }
  alone = Request { ..request, max_servers: 1 }
  if edit @one_each is some(one_each) and one_each.add(alone, edit steps_left) == :placed {
    if outcome == :gave_up { @pool.add_as_in(request, one_each) }
  } else if outcome == :placed {
    @one_each = none
  } else {
    return :gave_up
  }

  @systems.push(id)
  :placed
}

// The free servers that a system may have. Those that are wired as it is come first, and then the
// fastest.
fn Planner.options(self, sites: Sites, id: SystemId, choice: Choice) -> List<Int> {
  system = sites.systems[id]
  needed = systems_among(sites.dependencies[:system(id)])
  needed_roles = needed.map(each => sites.systems[each].role)
  var ranked = List<(Bool, Int, Int, Duration, Int)>()
  for at, server in sites.free_by_role[system.role] {
    time = @unpaired.ready_after.get(:server(server))
    if time is none and choice == :working { continue }
    if not faults.suits(sites.servers[server], system) { continue }
    miswired = @wired_elsewhere(sites, server, needed, needed_roles)
    ranked.push((time is none, miswired, -@shared_clients(id, server), time else 0s, at))
  }

  ranked.sorted().map(rank => rank.4)
}

// How many roles depend both on the system in production and on the server at the standby site.
fn Planner.shared_clients(self, id: SystemId, server: ServerId) -> Int {
  of_system = @client_roles.get(:system(id)) else return 0
  of_server = @client_roles.get(:server(server)) else return 0
  of_system.count(role => of_server.has(role))
}

// How many of a server's dependencies are in the roles of the `needed` systems, but aren't the ones
// that were chosen for them. Dependencies are placed first, so that one with none can be preferred.
fn Planner.wired_elsewhere(
  self,
  sites: Sites,
  server: ServerId,
  needed: [SystemId],
  roles: [Role],
) -> Int {
  sites.dependencies[:server(server)].count(part => {
    :server(other) = part else return false
    role = sites.servers[other].role
    if not roles.has(role) { return false }
    if sites.servers[other].stands_in_for is not none {
      return not (sites.reserved.holders.get(other) is some(holder) and needed.has(holder))
    }

    at = sites.free_by_role[role].partition_point(each => each < other)
    @shares[role].pool.holders[at] is none
  })
}

// Whether moving systems to make room has left a service worse off, as a slower server can.
// `before` has the shares that were changed, as they were.
fn Planner.has_set_back_a_service(self, sites: Sites, before: Map<Role, Share>) -> Bool {
  if not before.any((role, share) => has_moved(share.pool, @shares[role].pool)) { return false }

  var earlier_shares = copy @shares
  for role, share in before { earlier_shares[role] = share }
  earlier = Schedule.new(sites, pairing_of(sites, earlier_shares))
  now = Schedule.new(sites, pairing_of(sites, @shares))
  sites.services_by_tier().any(id => Int(now.status(sites, id)) > Int(earlier.status(sites, id)))
}

fn has_moved(before: Pool, after: Pool) -> Bool {
  for server, holder in before.holders {
    if holder is not none and after.holders[server] != holder { return true }
  }

  false
}

fn pairing_of(sites: Sites, shares: Map<Role, Share>) -> Pairing {
  var pairing = sites.reserved
  for role, share in shares {
    for at, server in sites.free_by_role[role] {
      if share.pool.holders[at] is some(request) { pairing.promise(server, share.systems[request]) }
    }
  }

  pairing
}
