// Whether the standby site's wiring reaches as much of each role's capacity as is needed. The
// inventories can't settle which server should point to which, so this goes by totals.
import ./inventory { Role }
import ./pairing { Pairing }
import ./schedule { Schedule }
import ./sites { ServerId, Sites, SystemId }

pub spec fn is_enough(sites: Sites, pairing: Pairing, schedule: Schedule) -> Bool {
  opaque
  every role: Role {
    every resource: Text {
      total_reached(sites, role, resource) >= total_needed(sites, pairing, schedule, role, resource)
    }
  }
}

pub spec fn total_reached(sites: Sites, role: Role, resource: Text) -> Int {
  sites.server_ids()
    .filter(id => is_pointed_to(sites, id))
    .filter(id => sites.servers[id].role == role)
    .sum(id => sites.servers[id].capacity.get(resource) else 0)
}

pub spec fn total_needed(
  sites: Sites,
  pairing: Pairing,
  schedule: Schedule,
  role: Role,
  resource: Text,
) -> Int {
  sites.system_ids()
    .filter(id => counts(sites, pairing, schedule, id))
    .filter(id => sites.systems[id].role == role)
    .sum(id => sites.systems[id].capacity.get(resource) else 0)
}

pub spec fn points_to(sites: Sites, server: ServerId, other: ServerId) -> Bool {
  other != server and sites.lists(:server(server), :server(other))
}

pub spec fn is_pointed_to(sites: Sites, id: ServerId) -> Bool {
  opaque
  any server: ServerId { points_to(sites, server, id) }
}

// Whether a system that could start lists this one, and has a counterpart that's wired to its role.
pub spec fn counts(sites: Sites, pairing: Pairing, schedule: Schedule, id: SystemId) -> Bool {
  opaque
  system = sites.systems.get(Int(id)) else return false
  any client: SystemId {
    schedule.ready_after.has(:system(client))
      and sites.lists(:system(client), :system(id))
      and any server in pairing.counterparts(client) { points_to_role(sites, server, system.role) }
  }
}

pub spec fn points_to_role(sites: Sites, server: ServerId, role: Role) -> Bool {
  opaque
  any other: ServerId {
    points_to(sites, server, other) and sites.servers.get(Int(other))?.role == role
  }
}
