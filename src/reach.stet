// Whether the standby site's wiring reaches as much of each role's capacity as is needed. The
// inventories needn't settle which server should point to which, so this goes by totals.
import ./faults
import ./inventory { Role }
import ./pairing { Pairing }
import ./schedule { Schedule }
import ./sites { ServerId, Sites, SystemId, systems_among }

// A resource that the wiring to a role reaches too little of. `unused` has the counterparts that
// are needed but that nothing points to, in the inventory's order.
pub data Deficit { role: Role, resource: Text, reached: i128, needed: i128, unused: List<ServerId> }

pub spec fn is_enough(sites: Sites, pairing: Pairing, schedule: Schedule) -> Bool {
  opaque
  every role: Role {
    can_carry(sites, reached_in(sites, role), needed_in(sites, pairing, schedule, role))
  }
}

pub spec fn can_carry(sites: Sites, servers: [ServerId], systems: [SystemId]) -> Bool {
  opaque
  every resource: Text {
    supplied(sites, servers, resource) >= demanded(sites, systems, resource)
  }
}

pub spec fn supplied(sites: Sites, servers: [ServerId], resource: Str) -> Int {
  opaque

  claim result >= 0

  servers.sum(id => {
    if Int(id) < sites.servers.size { sites.servers[id].capacity.get(resource) else 0 } else { 0 }
  })
}

pub spec fn demanded(sites: Sites, systems: [SystemId], resource: Str) -> Int {
  opaque

  claim result == 0 or any id in systems {
    sites.systems.get(Int(id)) is some(system) and system.capacity.has(resource)
  }

  systems.sum(id => {
    if Int(id) < sites.systems.size { sites.systems[id].capacity.get(resource) else 0 } else { 0 }
  })
}

pub spec fn reached_in(sites: Sites, role: Role) -> [ServerId] {
  sites.server_ids()
    .filter(id => is_pointed_to(sites, id))
    .filter(id => sites.servers[id].role == role)
}

pub spec fn needed_in(
  sites: Sites,
  pairing: Pairing,
  schedule: Schedule,
  role: Role,
) -> [SystemId] {
  sites.system_ids()
    .filter(id => counts(sites, pairing, schedule, id))
    .filter(id => sites.systems[id].role == role)
}

pub spec fn points_to(sites: Sites, server: ServerId, other: ServerId) -> Bool {
  other != server and sites.lists(:server(server), :server(other))
}

pub spec fn is_pointed_to(sites: Sites, id: ServerId) -> Bool {
  opaque
  any server: ServerId { points_to(sites, server, id) }
}

// Whether a system's capacity is needed. Wiring that's left unlisted adds no need.
pub spec fn counts(sites: Sites, pairing: Pairing, schedule: Schedule, id: SystemId) -> Bool {
  opaque
  any client: SystemId {
    schedule.ready_after.has(:system(client)) and is_wired_for(sites, pairing, client, id)
  }
}

// Whether `client` lists a system, and has a counterpart that points to another server of its role.
pub spec fn is_wired_for(sites: Sites, pairing: Pairing, client: SystemId, id: SystemId) -> Bool {
  opaque
  system = sites.systems.get(Int(id)) else return false
  sites.lists(:system(client), :system(id))
    and any server in pairing.counterparts(client) { points_to_role(sites, server, system.role) }
}

pub spec fn points_to_role(sites: Sites, server: ServerId, role: Role) -> Bool {
  opaque
  any other: ServerId {
    points_to(sites, server, other) and sites.servers.get(Int(other))?.role == role
  }
}

// Ordered by role, and then by resource.
pub fn deficits(sites: Sites, pairing: Pairing, schedule: Schedule) -> List<Deficit> {
  claim result.is_empty() == is_enough(sites, pairing, schedule)

  used = pointed_to(sites)
  supply = reached_by_role(sites, used)
  demand = needed_by_role(sites, pairing, schedule)
  var found = List<Deficit>()
  for role, systems in demand {
    invariant found.is_empty() == every done, group in demand {
      _rest.has(done) or can_carry(sites, reached_in(sites, done), group)
    }

    unused = systems.flat_map(id => pairing.counterparts(id).filter(each => not used.has(each)))
    found.append(deficits_in_role(sites, role, systems, supply.get(role) else [], unused.sorted()))
  }

  found.sorted_by(deficit => (deficit.role.text(), deficit.resource))
}

fn reached_by_role(sites: Sites, used: Set<ServerId>) -> Map<Role, List<ServerId>> {
  proved require every id: ServerId { used.has(id) == is_pointed_to(sites, id) }
  claim every role: Role { (result.get(role) else []) == reached_in(sites, role) }

  servers = sites.server_ids().filter(id => used.has(id))
  prove identical(servers, sites.server_ids().filter(id => is_pointed_to(sites, id)))
  servers.group_by(id => sites.servers[id].role)
}

fn needed_by_role(sites: Sites, pairing: Pairing, schedule: Schedule) -> Map<Role, List<SystemId>> {
  claim every role: Role {
    (result.get(role) else []) == needed_in(sites, pairing, schedule, role)
  }

  counted = counted_systems(sites, pairing, schedule)
  systems = sites.system_ids().filter(id => counted.has(id))
  prove identical(systems, sites.system_ids().filter(id => counts(sites, pairing, schedule, id)))
  systems.group_by(id => sites.systems[id].role)
}

fn deficits_in_role(
  sites: Sites,
  role: Role,
  systems: [SystemId],
  servers: [ServerId],
  unused: [ServerId],
) -> List<Deficit> {
  claim result.is_empty() == can_carry(sites, servers, systems)

  var found = List<Deficit>()
  resources = Set.of(systems.flat_map(id => sites.systems[id].capacity.keys()))
  prove every resource: Text {
    resources.has(resource) or demanded(sites, systems, resource) == 0
  }

  for resource in resources {
    invariant found.is_empty() == every done in resources {
      _rest.has(done) or supplied(sites, servers, done) >= demanded(sites, systems, done)
    }

    reached = faults.total(sites, servers, resource)
    needed = systems.sum(id => i128(sites.systems[id].capacity.get(resource) else 0))
    prove reached == supplied(sites, servers, resource)
    prove needed == demanded(sites, systems, resource)
    if reached < needed {
      found.push(Deficit { role, resource, reached, needed, unused })
    }
  }

  found
}

// The other servers that a server points to.
pub fn targets(sites: Sites, server: ServerId) -> List<ServerId> {
  claim every other: ServerId { result.has(other) == points_to(sites, server, other) }

  sites.dependencies[:server(server)].filter_map(part => {
    if part is :server(other) and other != server { other } else { none }
  })
}

fn pointed_to(sites: Sites) -> Set<ServerId> {
  claim every id: ServerId { result.has(id) == is_pointed_to(sites, id) }

  var found = Set<ServerId>()
  for part, _ in sites.dependencies {
    invariant every id in found { is_pointed_to(sites, id) }
    invariant every done: ServerId {
      every id: ServerId {
        if points_to(sites, done, id) { _rest.has(:server(done)) or found.has(id) }
      }
    }

    if part is :server(server) { found.extend(targets(sites, server)) }
  }

  found
}

fn counted_systems(sites: Sites, pairing: Pairing, schedule: Schedule) -> Set<SystemId> {
  claim every id: SystemId { result.has(id) == counts(sites, pairing, schedule, id) }

  var found = Set<SystemId>()
  for part, _ in schedule.ready_after {
    invariant every id in found { counts(sites, pairing, schedule, id) }
    invariant every done: SystemId {
      every id: SystemId {
        if schedule.ready_after.has(:system(done)) and is_wired_for(sites, pairing, done, id) {
          _rest.has(:system(done)) or found.has(id)
        }
      }
    }

    if part is :system(client) { found.extend(wired_needs(sites, pairing, client)) }
  }

  found
}

fn wired_needs(sites: Sites, pairing: Pairing, client: SystemId) -> List<SystemId> {
  claim every id: SystemId { result.has(id) == is_wired_for(sites, pairing, client, id) }

  roles = wired_roles(sites, pairing.counterparts(client))
  systems_among(sites.dependencies[:system(client)]).filter(id => roles.has(sites.systems[id].role))
}

fn wired_roles(sites: Sites, group: [ServerId]) -> Set<Role> {
  claim every role: Role {
    result.has(role) == any server in group { points_to_role(sites, server, role) }
  }

  var roles = Set<Role>()
  for server in group {
    for other in targets(sites, server) { roles.add(sites.servers[other].role) }
  }

  roles
}
