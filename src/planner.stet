// Proposes a pairing. The schedule judges it from the inventories, so a poor choice here can make a
// service look blocked, but can't make one look ready.
import graph
import ./faults
import ./inventory { Role }
import ./outline { amounts, resources_of }
import ./pairing { Pairing }
import ./pool { Amounts, Pool, Request }
import ./schedule { Schedule }
import ./sites { Part, ServerId, ServiceId, Sites, SystemId }

// `unsettled` has the roles whose search was cut short, so that a better pairing may exist.
pub data Plan { pairing: Pairing, unsettled: Set<Role> }

pub fn Plan.new(sites: Sites, max_dead_ends: Int = 100_000) -> Plan {
  var planner = Planner.new(sites, max_dead_ends)

  // First the services that can be brought up whole, so that none waits on a server that's held
  // for a service that couldn't start anyway.
  var by_urgency = Set<SystemId>()
  for service in sites.services_by_tier() {
    parts = planner.needed_by(sites, service)
    systems = systems_among(parts)
    by_urgency.extend(systems)
    if not parts.any(part => planner.in_circles.has(part)) {
      _ = planner.place_all(sites, systems, :working)
    }
  }

  // The rest are paired as well as they can be, so that the report shows what's really lacking.
  for id: SystemId, _ in sites.systems { by_urgency.add(id) }
  for id in by_urgency {
    if not planner.place_all(sites, [id], :working) { _ = planner.place_all(sites, [id], :any) }
  }

  var pairing = pairing_of(sites, planner.shares)
  for id in by_urgency {
    if not planner.placed.has(id) { planner.pair_nearest(sites, edit pairing, id) }
  }

  Plan { pairing, unsettled: planner.unsettled }
}

// Which of the servers that suit a system it may have. A working one could start by itself.
type Choice = working | any

// One role's pool. Its servers are numbered as in `Sites.servers_by_role`, and its requests as in
// `systems`.
type Share { resources: List<Text>, pool: Pool, systems: List<SystemId> = [] }

type Planner {
  max_dead_ends: Int,
  // What the servers could do with nothing paired.
  unpaired: Schedule,
  ranks: Map<Part, Int>,
  in_circles: Set<Part>,
  // The roles that depend directly on each system or server, at its own site.
  client_roles: Map<Part, Set<Role>>,
  // Only a role that both sites have has a share.
  shares: Map<Role, Share> = Map(),
  placed: Set<SystemId> = Set(),
  unsettled: Set<Role> = Set(),
}

fn Planner.new(sites: Sites, max_dead_ends: Int) -> Planner {
  unpaired = Schedule.new(sites, Pairing.new())
  ranks = Map.of_pairs(List.filled_by(unpaired.order.size, at => (unpaired.order[at], at)))
  in_circles = Set.of(unpaired.circles.flat_map(members => members))
  var planner = Planner {
    max_dead_ends,
    unpaired,
    ranks,
    in_circles,
    client_roles: client_roles(sites),
  }

  for role, _ in sites.systems_by_role {
    servers = sites.servers_by_role.get(role) else continue
    resources = resources_of(sites, role)
    pool = Pool.new(servers.map(id => amounts(sites.servers[id].capacity, resources)))
    planner.shares[role] = Share { resources, pool }
  }

  planner
}

fn client_roles(sites: Sites) -> Map<Part, Set<Role>> {
  var roles = Map<Part, Set<Role>>()
  for part, dependencies in sites.dependencies {
    role = match part {
      :service(_) => continue
      :system(id) => sites.systems[id].role
      :server(id) => sites.servers[id].role
    }

    for needed in dependencies { roles.get_or_insert(needed, Set()).add(role) }
  }

  roles
}

fn systems_among(parts: [Part]) -> List<SystemId> {
  parts.filter_map(part => if part is :system(id) { id } else { none })
}

// A service and all that it depends on in production, with dependencies first.
fn Planner.needed_by(self, sites: Sites, service: ServiceId) -> List<Part> {
  parts = graph.reachable([Part.service(service)], part => sites.dependencies[part])
  parts.keys().sorted_by(part => @ranks[part])
}

// Finds servers for all of these systems, or else changes nothing.
fn Planner.place_all(edit self, sites: Sites, systems: [SystemId], choice: Choice) -> Bool {
  wanted = systems.filter(id => not @placed.has(id))
  if not wanted.all(id => @shares.has(sites.systems[id].role)) { return false }

  var before = Map<Role, Share>(), fits = true
  for id in wanted {
    role = sites.systems[id].role
    if not before.has(role) { before[role] = @shares[role] }
    fits = @place(sites, id, choice)
    if not fits { break }
  }

  if fits and not @has_set_back_a_service(sites, before) {
    @placed.extend(wanted)
    return true
  }

  for role, share in before { @shares[role] = share }
  false
}

fn Planner.place(edit self, sites: Sites, id: SystemId, choice: Choice) -> Bool {
  system = sites.systems[id]
  request = Request {
    needs: amounts(system.capacity, @shares[system.role].resources),
    max_servers: system.max_servers,
    options: @options(sites, id, choice),
  }

  edit share = @shares[system.role]
  match share.pool.add(request, @max_dead_ends) {
    :placed => {
      share.systems.push(id)
      return true
    }
    :no_room => {}
    :gave_up => { @unsettled.add(system.role) }
  }

  false
}

// The servers that a system may have. Those that are wired as it is come first, and then the
// fastest.
fn Planner.options(self, sites: Sites, id: SystemId, choice: Choice) -> List<Int> {
  system = sites.systems[id]
  needed = systems_among(sites.dependencies[:system(id)])
  needed_roles = needed.map(each => sites.systems[each].role)
  var ranked = List<(Bool, Int, Int, Duration, Int)>()
  for at, server in sites.servers_by_role[system.role] {
    time = @unpaired.ready_after.get(:server(server))
    if time is none and choice == :working { continue }
    if not faults.suits(sites.servers[server], system) { continue }
    miswired = @wired_elsewhere(sites, server, needed_roles)
    ranked.push((time is none, miswired, -@shared_clients(id, server), time else 0s, at))
  }

  ranked.sorted().map(rank => rank.4)
}

// How many roles depend both on the system in production and on the server at the standby site.
fn Planner.shared_clients(self, id: SystemId, server: ServerId) -> Int {
  of_system = @client_roles.get(:system(id)) else return 0
  of_server = @client_roles.get(:server(server)) else return 0
  of_system.count(role => of_server.has(role))
}

// How many of a server's dependencies are in these roles, but aren't the ones that were chosen for
// them. Dependencies are placed first, so that one with none can be preferred.
fn Planner.wired_elsewhere(self, sites: Sites, server: ServerId, roles: [Role]) -> Int {
  sites.dependencies[:server(server)].count(part => {
    :server(other) = part else return false
    role = sites.servers[other].role
    at = sites.servers_by_role[role].partition_point(each => each < other)
    roles.has(role) and @shares[role].pool.holders[at] is none
  })
}

// Whether moving systems to make room has left a service worse off, as a slower server can.
// `before` has the shares that were changed, as they were.
fn Planner.has_set_back_a_service(self, sites: Sites, before: Map<Role, Share>) -> Bool {
  if not before.any((role, share) => has_moved(share.pool, @shares[role].pool)) { return false }

  var earlier_shares = copy @shares
  for role, share in before { earlier_shares[role] = share }
  earlier = Schedule.new(sites, pairing_of(sites, earlier_shares))
  now = Schedule.new(sites, pairing_of(sites, @shares))
  sites.services_by_tier().any(id => Int(now.status(sites, id)) > Int(earlier.status(sites, id)))
}

fn has_moved(before: Pool, after: Pool) -> Bool {
  for server, holder in before.holders {
    if holder is not none and after.holders[server] != holder { return true }
  }

  false
}

fn pairing_of(sites: Sites, shares: Map<Role, Share>) -> Pairing {
  var pairing = Pairing.new()
  for role, share in shares {
    for at, server in sites.servers_by_role[role] {
      if share.pool.holders[at] is some(request) { pairing.promise(server, share.systems[request]) }
    }
  }

  pairing
}

// Pairs a system that couldn't be placed with the leftover servers that come nearest. Size counts
// most, since a server that's fallen behind is likelier to be the intended one than a tiny one is.
fn Planner.pair_nearest(self, sites: Sites, edit pairing: Pairing, id: SystemId) {
  system = sites.systems[id]
  share = @shares.get(system.role) else return
  needs = amounts(system.capacity, share.resources)
  var free = sites.servers_by_role[system.role].filter(server => not pairing.holders.has(server))
  var lacking = copy needs, group = List<ServerId>(), sizes = List<Amounts>()
  while group.size < system.max_servers {
    nearest = free.find_min_by(server => {
      size = amounts(sites.servers[server].capacity, share.resources)
      (-pool.share_met(lacking, size), not faults.suits(sites.servers[server], system))
    }) else break

    size = amounts(sites.servers[free[nearest]].capacity, share.resources)
    if not group.is_empty() and pool.share_met(lacking, size) == 0.0 { break }
    for resource, amount in size { lacking[resource] = max(lacking[resource] - amount, 0) }
    group.push(free.remove(nearest))
    sizes.push(size)
  }

  for at in pool.needed_members(needs, sizes) { pairing.promise(group[at], id) }
}
