// Which standby servers are promised to which production systems.
import ./sites { ServerId, SystemId }

pub type Pairing {
  pub readonly holders: Map<ServerId, SystemId> = Map(),
  pub readonly groups: Map<SystemId, List<ServerId>> = Map(),
}
  // No server is promised to two systems, or counted twice for one.
  claim every system, group in @groups {
    every server in group {
      @holders.get(server) == system and group.count_of(server) == 1
    }
  }

pub fn Pairing.new() -> Pairing { Pairing {} }

pub fn Pairing.promise(edit self, server: ServerId, system: SystemId) {
  require not @holders.has(server)

  @holders[server] = system
  @groups.get_or_insert(system, []).push(server)
}

// The servers that stand in for a system.
pub fn Pairing.counterparts(self, system: SystemId) -> [ServerId] { @groups.get(system) else [] }

pub proof fn nothing_is_promised_twice(pairing: Pairing, one: SystemId, other: SystemId) {
  claim every server in pairing.counterparts(one) {
    pairing.counterparts(one).count_of(server) == 1
      and (one == other or not pairing.counterparts(other).has(server))
  }
}
