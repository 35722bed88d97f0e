// Makes a first pairing quickly, by placing one system at a time on the servers that it prefers.
import graph
import ./amounts
import ./effort { Effort }
import ./faults
import ./groups { Vacancy, is_covered }
import ./inventory { Role }
import ./leftovers
import ./outline { Outline }
import ./pairing { Pairing }
import ./pool { Outcome, Pool, Request }
import ./schedule { Schedule }
import ./sites { Part, ServerId, ServiceId, Sites, SystemId, systems_among }

// The steps that the draft has for sharing out groups. Each system may spend a share of what's
// left, and always has a few of its own, so that a hard role doesn't starve the rest.
const draft_steps = 1_000_000_000
const own_steps = 200_000

pub type Draft {
  pub readonly pairing: Pairing,
  // The systems, those of the most critical services first.
  pub readonly by_urgency: List<SystemId>,
  drafter: Drafter,
}

// `unpaired` is the schedule with nothing paired.
pub fn Draft.new(sites: Sites, unpaired: read Schedule) -> Draft {
  var drafter = Drafter.new(sites, unpaired), listed = Set<SystemId>()

  // First the services that can be brought up whole, so that none waits on a server that's held
  // for a service that couldn't start anyway.
  for service in sites.services_by_tier() {
    parts = drafter.needed_by(sites, service)
    systems = systems_among(parts)
    listed.extend(systems)
    if parts.any(part => drafter.in_circles.has(part)) { continue }
    if not drafter.has_known_shortage(systems) { _ = drafter.place_all(sites, systems, :working) }
  }

  // The rest are paired as well as they can be, so that the report shows what's really lacking.
  listed.extend(sites.system_ids())
  by_urgency = listed.keys()
  for id in by_urgency {
    if not drafter.place_all(sites, [id], :working) { _ = drafter.place_all(sites, [id], :any) }
  }

  var pairing = Pairing.of_holders(sites, holders_in(sites, drafter.shares))
  leftovers.hand_out(sites, edit pairing, by_urgency, spares: Set())
  Draft { pairing, by_urgency, drafter }
}

// An outline for the later stages, in which each system prefers the servers that it does here.
pub fn Draft.outline(self, sites: Sites, edit effort: Effort) -> Outline {
  Outline.new(sites, @drafter.unpaired, edit effort, id => {
    servers = sites.free_by_role.get(sites.systems[id].role) else return []
    @drafter.options(sites, id, :any).map(at => servers[at])
  })
}

// Which of the servers that suit a system it may have. A working one could start by itself.
type Choice = working | any

// One role's pool. Its servers are numbered as in `Sites.free_by_role`, and its requests as in
// `systems`.
type Share {
  resources: List<Text>,
  pool: Pool,
  // In a role that permits groups, the same requests with one server each, while that's possible.
  // It takes no search, so it's what to go by when `pool` gives up.
  one_each: Pool?,
  systems: List<SystemId> = [],
}

type Drafter {
  // What the servers could do with nothing paired.
  unpaired: read Schedule,
  ranks: Map<Part, Int>,
  in_circles: Set<Part>,
  // The roles that depend directly on each system or server, at its own site.
  client_roles: Map<Part, Set<Role>>,
  // Only a role that both sites have has a share.
  shares: Map<Role, Share> = Map(),
  placed: Set<SystemId> = Set(),
  // Each system that was found to have no room on working servers, and the rivals that took it.
  shortages: Map<SystemId, List<SystemId>> = Map(),
  effort: Effort = Effort.new(draft_steps),
}

fn Drafter.new(sites: Sites, unpaired: read Schedule) -> Drafter {
  ranks = unpaired.ranks()
  in_circles = Set.of(unpaired.circles.flat_map(members => members))
  var drafter = Drafter { unpaired, ranks, in_circles, client_roles: client_roles(sites) }

  for role, systems in sites.systems_by_role {
    servers = sites.free_by_role.get(role) else continue
    resources = amounts.resources_of(sites, role)
    pool = Pool.new(servers.map(id => amounts.of(sites.servers[id].capacity, resources)))
    permits_groups = systems.any(id => sites.systems[id].max_servers > 1)
    one_each: Pool? = if permits_groups { pool } else { none }
    drafter.shares[role] = Share { resources, pool, one_each }
  }

  drafter
}

fn client_roles(sites: Sites) -> Map<Part, Set<Role>> {
  var roles = Map<Part, Set<Role>>()
  for part, dependencies in sites.dependencies {
    role = match part {
      :service(_) => continue
      :system(id) => sites.systems[id].role
      :server(id) => sites.servers[id].role
    }

    for needed in dependencies { roles.get_or_insert(needed, Set()).add(role) }
  }

  roles
}

// A service and all that it depends on in production, with dependencies first.
fn Drafter.needed_by(self, sites: Sites, service: ServiceId) -> List<Part> {
  parts = graph.reachable([Part.service(service)], part => sites.dependencies[part])
  parts.keys().sorted_by(part => @ranks[part])
}

// Finds servers for all of these systems, or else changes nothing.
fn Drafter.place_all(edit self, sites: Sites, systems: [SystemId], choice: Choice) -> Bool {
  wanted = systems.filter(id => not @placed.has(id))
  if not wanted.all(id => @shares.has(sites.systems[id].role)) { return false }

  var before = Map<Role, Share>(), outcome = Outcome.placed, count = 0
  for id in wanted {
    role = sites.systems[id].role
    if not before.has(role) { before[role] = @shares[role] }
    outcome = @place(sites, id, choice)
    if outcome != :placed { break }
    count += 1
  }

  if outcome == :placed and not @has_set_back_a_service(sites, before) {
    @placed.extend(wanted)
    return true
  }

  for role, share in before { @shares[role] = share }
  if outcome == :no_room and choice == :working {
    @note_shortage(sites, wanted[count], wanted[..count])
  }

  false
}

// A system's rivals are those of its role that went ahead of it, unless it has no room even without
// them.
fn Drafter.note_shortage(edit self, sites: Sites, id: SystemId, ahead: [SystemId]) {
  var rivals = ahead.filter(other => sites.systems[other].role == sites.systems[id].role)
  if not rivals.is_empty() and @has_no_room_for(sites, id) { rivals.clear() }
  @shortages[id] = rivals
}

// Whether a system's own steps are enough to show that the working servers have no room for it.
fn Drafter.has_no_room_for(self, sites: Sites, id: SystemId) -> Bool {
  match @want_of(sites, id, :working) {
    :covered => false
    :hopeless => true
    :request(request) => {
      var trial = copy @shares[sites.systems[id].role].pool, effort = Effort.new(own_steps)
      trial.add(request, edit effort) == :no_room
    }
  }
}

// Many services can share one shortage, and it's slow to find it again for each of them.
fn Drafter.has_known_shortage(self, systems: [SystemId]) -> Bool {
  wanted = Set.of(systems)
  systems.any(id => {
    rivals = @shortages.get(id) else return false
    rivals.all(rival => wanted.has(rival) or @placed.has(rival))
  })
}

// What a system wants of its role's free servers. Its reserved ones may be enough by themselves, or
// may rule out any good group.
type Want = covered | hopeless | request(Request)

fn Drafter.want_of(self, sites: Sites, id: SystemId, choice: Choice) -> Want {
  system = sites.systems[id]
  for server in sites.reserved.counterparts(id) {
    if choice == :working and not @unpaired.ready_after.has(:server(server)) { return :hopeless }
    if not faults.suits(sites.servers[server], system) { return :hopeless }
  }

  if is_covered(sites, id) { return :covered }
  vacancy = Vacancy.of(sites, id, @shares[system.role].resources)
  if vacancy.places == 0 { return :hopeless }
  :request(vacancy.request(@options(sites, id, choice)))
}

fn Drafter.place(edit self, sites: Sites, id: SystemId, choice: Choice) -> Outcome {
  match @want_of(sites, id, choice) {
    :covered => :placed
    :hopeless => :no_room
    :request(request) => {
      allowed = @effort.left / 32
      var effort = Effort.new(own_steps + allowed)
      outcome = @shares[sites.systems[id].role].add(id, request, edit effort)

      // The draft pays only for what it allowed, and not for a system's own steps or an overrun.
      @effort.charge((effort.spent() - own_steps).clamp(0, allowed))
      outcome
    }
  }
}

// Unless the system is placed, the share is left as it was.
fn Share.add(edit self, id: SystemId, request: Request, edit effort: Effort) -> Outcome {
  outcome = @pool.add(request, edit effort)
  if outcome == :no_room { return :no_room }
  alone = Request { ..request, max_servers: 1 }
  if edit @one_each is some(one_each) and one_each.add(alone, edit effort) == :placed {
    if outcome == :gave_up { @pool.add_as_in(request, one_each) }
  } else if outcome == :placed {
    @one_each = none
  } else {
    return :gave_up
  }

  @systems.push(id)
  :placed
}

// The free servers that a system may have. Those that are wired as it is come first, and then the
// fastest.
fn Drafter.options(self, sites: Sites, id: SystemId, choice: Choice) -> List<Int> {
  system = sites.systems[id]
  needed = systems_among(sites.dependencies[:system(id)])
  needed_roles = needed.map(each => sites.systems[each].role)
  var ranked = List<(Bool, Int, Int, Duration, Int)>()
  for at, server in sites.free_by_role[system.role] {
    time = @unpaired.ready_after.get(:server(server))
    if time is none and choice == :working { continue }
    if not faults.suits(sites.servers[server], system) { continue }
    miswired = @wired_elsewhere(sites, server, needed, needed_roles)
    ranked.push((time is none, miswired, -@shared_clients(id, server), time else 0s, at))
  }

  ranked.sorted().map(rank => rank.4)
}

// How many roles depend both on the system in production and on the server at the standby site.
fn Drafter.shared_clients(self, id: SystemId, server: ServerId) -> Int {
  of_system = @client_roles.get(:system(id)) else return 0
  of_server = @client_roles.get(:server(server)) else return 0
  of_system.count(role => of_server.has(role))
}

// How many of a server's dependencies are in the roles of the `needed` systems, but aren't the ones
// that were chosen for them. Dependencies are placed first, so that one with none can be preferred.
fn Drafter.wired_elsewhere(
  self,
  sites: Sites,
  server: ServerId,
  needed: [SystemId],
  roles: [Role],
) -> Int {
  sites.dependencies[:server(server)].count(part => {
    :server(other) = part else return false
    role = sites.servers[other].role
    if not roles.has(role) { return false }
    if sites.servers[other].stands_in_for is not none {
      return not (sites.reserved.holders.get(other) is some(holder) and needed.has(holder))
    }

    at = sites.free_by_role[role].partition_point(each => each < other)
    @shares[role].pool.holders[at] is none
  })
}

// Whether moving systems to make room has left a service worse off, as a slower server can.
// `before` has the shares that were changed, as they were.
fn Drafter.has_set_back_a_service(self, sites: Sites, before: Map<Role, Share>) -> Bool {
  if not before.any((role, share) => has_moved(share.pool, @shares[role].pool)) { return false }

  var earlier_shares = copy @shares
  for role, share in before { earlier_shares[role] = share }
  earlier = Schedule.new(sites, Pairing.of_holders(sites, holders_in(sites, earlier_shares)))
  now = Schedule.new(sites, Pairing.of_holders(sites, holders_in(sites, @shares)))
  sites.services_by_tier().any(id => Int(now.status(sites, id)) > Int(earlier.status(sites, id)))
}

fn has_moved(before: Pool, after: Pool) -> Bool {
  for server, holder in before.holders {
    if holder is not none and after.holders[server] != holder { return true }
  }

  false
}

// The system that the shares give each server to.
fn holders_in(sites: Sites, shares: Map<Role, Share>) -> List<SystemId?> {
  var holders: List<SystemId?> = sites.servers.map(_ => none)
  for role, share in shares {
    for at, server in sites.free_by_role[role] {
      holders[Int(server)] = share.pool.holders[at].map(request => share.systems[request])
    }
  }

  holders
}
