// What can be wrong with a production system's counterparts, or with a standby server.
import ./inventory { Server, System }
import ./pairing { Pairing }
import ./reservations { Orphan }
import ./sites { Part, ServerId, Sites, Stray, SystemId }
import ./wires { WrongWire, is_wrong_wire, wrong_wires }

pub type Fault =
  | unpaired
  | wrong_version(ServerId)
  | stale_backup(ServerId)
  | too_small(resource: Text)
  | orphan(Orphan)
  | stray(Stray)
  | wrong_wire(WrongWire)
  | outdated
  | circle(List<Part>)

fn has_version(server: Server, system: System) -> Bool {
  server.version == system.version or system.also_accepts.has(server.version)
}

fn has_backup(server: Server, system: System) -> Bool {
  limit = system.max_backup_age else return true
  server.backup_age is some(age) and age.length <= limit.length
}

// Whether a server of the system's role could take on its work, if it were large enough.
pub fn suits(server: Server, system: System) -> Bool {
  has_version(server, system) and has_backup(server, system)
}

pub fn amount(server: Server, resource: Str) -> Int { server.capacity.get(resource) else 0 }

pub fn total(sites: Sites, group: [ServerId], resource: Str) -> i128 {
  group.sum(id => i128(amount(sites.servers[id], resource)))
}

// All that a system asks of the servers that stand in for it.
pub spec fn can_stand_in(sites: Sites, group: [ServerId], system: System) -> Bool {
  1 <= group.size <= system.max_servers
    and every id in group {
      Int(id) < sites.servers.size and is_right_kind(sites.servers[id], system)
    }
    and every resource, needed in system.capacity {
      group.sum(id => sites.servers[id].capacity.get(resource) else 0) >= needed
    }
}

pub spec fn is_right_kind(server: Server, system: System) -> Bool {
  server.role == system.role and is_current(server, system)
}

pub spec fn is_current(server: Server, system: System) -> Bool {
  (server.version == system.version or system.also_accepts.has(server.version))
    and if system.max_backup_age is some(limit) {
      server.backup_age is some(age) and age.length <= limit.length
    }
}

pub fn of_counterparts(sites: Sites, group: [ServerId], system: System) -> List<Fault> {
  // The planner pairs servers that fall short, to show what they lack, but never breaks these.
  require group.size <= system.max_servers
  require group.all(id => sites.servers[id].role == system.role)
  claim result.is_empty() == can_stand_in(sites, group, system)

  if group.is_empty() { return [:unpaired] }
  var faults = List<Fault>()
  for id in group {
    if not has_version(sites.servers[id], system) { faults.push(:wrong_version(id)) }
    if not has_backup(sites.servers[id], system) { faults.push(:stale_backup(id)) }
  }

  for resource, needed in system.capacity {
    if total(sites, group, resource) < needed { faults.push(:too_small(resource)) }
  }

  faults
}

// Whether a system would have a gap of its own, on these servers of its role.
pub fn falls_short(sites: Sites, group: [ServerId], system: System) -> Bool {
  claim if group.all(id => sites.servers.get(Int(id))?.role == system.role) {
    result == not can_stand_in(sites, group, system)
  }

  not 1 <= group.size <= system.max_servers
    or group.any(id => not suits(sites.servers[id], system))
    or system.capacity.any((resource, needed) => total(sites, group, resource) < needed)
}

pub fn count_short(sites: Sites, pairing: Pairing) -> Int {
  sites.system_ids().count(id => falls_short(sites, pairing.counterparts(id), sites.systems[id]))
}

// Whether production has systems in this server's role, and it suits none of them.
pub spec fn suits_no_peer(sites: Sites, server: Server) -> Bool {
  sites.systems_by_role.get(server.role) is some(peers) and every id in peers {
    Int(id) < sites.systems.size and not is_current(server, sites.systems[id])
  }
}

pub fn is_outdated(sites: Sites, server: Server) -> Bool {
  claim result == suits_no_peer(sites, server)

  peers = sites.systems_by_role.get(server.role) else return false
  not peers.any(id => suits(server, sites.systems[id]))
}

// Whether a server is an orphan, or has a wrong wire.
pub spec fn is_misplaced(sites: Sites, id: ServerId) -> Bool {
  sites.orphans.has(id) or any target: ServerId { is_wrong_wire(sites, id, target) }
}

// Whether these faults say that a server is an orphan, if it is, and have each of its wrong wires.
pub spec fn show_misplacement(found: [Fault], sites: Sites, id: ServerId) -> Bool {
  (if sites.orphans.get(id) is some(orphan) { found.has(:orphan(orphan)) })
    and every target: ServerId {
      if is_wrong_wire(sites, id, target) {
        any fault in found { fault is :wrong_wire(wire) and wire.target == target }
      }
    }
}

pub fn of_part(sites: Sites, pairing: Pairing, part: Part) -> List<Fault> {
  match part {
    :service(_) => []
    :system(id) => of_counterparts(sites, pairing.counterparts(id), sites.systems[id])
    :server(id) => {
      var faults = sites.strays_of(id).map(stray => Fault.stray(stray))
      if sites.orphans.get(id) is some(orphan) { faults.insert(0, :orphan(orphan)) }
      faults.extend(wrong_wires(sites, id).map(wire => Fault.wrong_wire(wire)))

      // If it's paired, the same thing is a fault of the system that it stands in for.
      if not pairing.holders.has(id) and is_outdated(sites, sites.servers[id]) {
        faults.push(:outdated)
      }

      faults
    }
  }
}
