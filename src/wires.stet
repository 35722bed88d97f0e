// Finds the wires that lead from a reserved server to another system's replica, in place of the one
// that its own system depends on.
import ./reach { targets }
import ./sites { ServerId, Sites, SystemId, systems_among }

// A replica of `client` points to `target`, a replica of `reached`, and to no replica of `wanted`.
pub data WrongWire { client: SystemId, target: ServerId, reached: SystemId, wanted: SystemId }

// They're in the inventory's order of their targets.
pub fn wrong_wires(sites: Sites, id: ServerId) -> List<WrongWire> {
  holders = sites.reserved.holders
  client = holders.get(id) else return []
  pointed_to = targets(sites, id).sorted()
  listed = systems_among(sites.dependencies[:system(client)])
  allowed = Set.of(listed)
  served = Set.of(pointed_to.filter_map(target => holders.get(target)))
  missed = listed
    .filter(system => not sites.reserved.counterparts(system).is_empty() and not served.has(system))
    .group_by(system => sites.systems[system].role)

  pointed_to.filter_map(target => {
    reached = try holders.get(target)
    if reached == client or allowed.has(reached) { return none }
    wanted = (try missed.get(sites.systems[reached].role))[0]
    WrongWire { client, target, reached, wanted }
  })
}
