// Finds the wires that lead from a reserved server to another system's replica, in place of the one
// that its own system depends on.
import ./inventory { Role }
import ./reach { points_to, targets }
import ./sites { ServerId, Sites, SystemId, systems_among }

// A replica of `client` points to `target`, a replica of `reached`, and to no replica of `wanted`.
pub data WrongWire { client: SystemId, target: ServerId, reached: SystemId, wanted: SystemId }

pub spec fn is_wrong_wire(sites: Sites, id: ServerId, target: ServerId) -> Bool {
  opaque
  client = sites.reserved.holders.get(id) else return false
  reached = sites.reserved.holders.get(target) else return false
  points_to(sites, id, target)
    and reached != client
    and not sites.lists(:system(client), :system(reached))
    and sites.systems.get(Int(reached)) is some(system)
    and misses_in_role(sites, id, client, system.role)
}

// Whether a server misses one of the systems of a role that `client` depends on.
pub spec fn misses_in_role(sites: Sites, id: ServerId, client: SystemId, role: Role) -> Bool {
  opaque
  any wanted: SystemId {
    sites.lists(:system(client), :system(wanted))
      and sites.systems.get(Int(wanted))?.role == role
      and misses(sites, id, wanted)
  }
}

// Whether a system has reserved servers, and this server points to none of them.
pub spec fn misses(sites: Sites, id: ServerId, system: SystemId) -> Bool {
  opaque
  replicas = sites.reserved.counterparts(system)
  not replicas.is_empty() and every replica in replicas { not points_to(sites, id, replica) }
}

// They're in the inventory's order of their targets.
pub fn wrong_wires(sites: Sites, id: ServerId) -> List<WrongWire> {
  claim every wire in result { is_wrong_wire(sites, id, wire.target) }
  claim every target: ServerId {
    if is_wrong_wire(sites, id, target) {
      any wire in result { wire.target == target }
    }
  }

  client = sites.reserved.holders.get(id) else return []
  listed = Set.of(sites.dependencies[:system(client)])
  missed = first_missed(sites, id, client)
  targets(sites, id).sorted().filter_map(target => {
    reached = try sites.reserved.holders.get(target)
    if reached == client or listed.has(:system(reached)) { return none }
    WrongWire { client, target, reached, wanted: try missed.get(sites.systems[reached].role) }
  })
}

// For each role, the first of `client`'s dependencies that a server misses.
fn first_missed(sites: Sites, id: ServerId, client: SystemId) -> Map<Role, SystemId> {
  claim every role: Role { result.has(role) == misses_in_role(sites, id, client, role) }

  reached = Set.of(targets(sites, id).filter_map(target => sites.reserved.holders.get(target)))
  prove every system: SystemId {
    misses(sites, id, system)
      == (not sites.reserved.counterparts(system).is_empty() and not reached.has(system))
  }

  var missed = Map<Role, SystemId>()
  listed = systems_among(sites.dependencies[:system(client)])
  for at, wanted in listed {
    invariant every found, _ in missed { misses_in_role(sites, id, client, found) }
    invariant every done in listed[..at] {
      if misses(sites, id, done) {
        sites.systems.get(Int(done)) is some(system) and missed.has(system.role)
      }
    }

    if sites.reserved.counterparts(wanted).is_empty() or reached.has(wanted) { continue }
    role = sites.systems[wanted].role
    if not missed.has(role) { missed[role] = wanted }
  }

  missed
}
