// Which standby servers are promised to which production systems.
import ./sites { ServerId, Sites, SystemId }

pub type Pairing {
  pub readonly holders: Map<ServerId, SystemId> = Map(),
  pub readonly groups: Map<SystemId, List<ServerId>> = Map(),
}
  // No server is promised to two systems, or counted twice for one.
  claim every system, group in @groups {
    every server in group {
      @holders.get(server) == system and group.count_of(server) == 1
    }
  }
  // A server that's promised is in its system's group.
  claim every server, system in @holders {
    @groups.get(system) is some(group) and group.has(server)
  }

pub fn Pairing.new() -> Pairing { Pairing {} }

// Keeps every reservation, and gives each free server to the system that `holders` has in its
// place.
pub fn Pairing.of_holders(sites: Sites, holders: [SystemId?]) -> Pairing {
  var pairing = sites.reserved
  for id: ServerId, server in sites.servers {
    if server.stands_in_for is none and holders[Int(id)] is some(system) {
      pairing.promise(id, system)
    }
  }

  pairing
}

pub fn Pairing.promise(edit self, server: ServerId, system: SystemId) {
  require not @holders.has(server)

  @holders[server] = system
  @groups.get_or_insert(system, []).push(server)
}

// Gives each of two systems all of the other's counterparts.
pub fn Pairing.exchange(edit self, one: SystemId, other: SystemId) {
  require one != other
  claim @counterparts(one) == (old self).counterparts(other)
  claim @counterparts(other) == (old self).counterparts(one)
  claim every system: SystemId {
    system == one or system == other or @counterparts(system) == (old self).counterparts(system)
  }

  for_other = copy @counterparts(one)
  for_one = copy @counterparts(other)
  for server in for_one { @holders[server] = one }
  for server in for_other { @holders[server] = other }
  prove every server, system in @holders {
    if for_other.has(server) {
      system == other
    } else if for_one.has(server) {
      system == one
    } else {
      (old @holders).get(server) == system
    }
  }

  prove every server in for_other { @holders.get(server) == other }
  prove every server in for_one { @holders.get(server) == one }
  prove every server, system in old @holders {
    system == one or system == other or @holders.get(server) == system
  }

  @groups[one] = for_one
  @groups[other] = for_other
}

// The servers that stand in for a system.
pub fn Pairing.counterparts(self, system: SystemId) -> [ServerId] {
  claim every server: ServerId { result.has(server) == (@holders.get(server) == system) }

  @groups.get(system) else []
}

pub proof fn nothing_is_promised_twice(pairing: Pairing, one: SystemId, other: SystemId) {
  claim every server in pairing.counterparts(one) {
    pairing.counterparts(one).count_of(server) == 1
      and (one == other or not pairing.counterparts(other).has(server))
  }
}
